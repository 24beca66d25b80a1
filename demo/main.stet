// Compares two treatments for kidney stones (Charig and others, 1986). The keyhole treatment looks
// better overall, but only because it was given more of the small stones, which are easier to cure.
import crosstab

type Treatment = open_surgery | keyhole
type Outcome = cured | not_cured
type Stone = small | large
data Patient { treatment: Treatment, outcome: Outcome, stone: Stone }

fn patients(treatment: Treatment, stone: Stone, cured: Size, treated: Size) -> List<Patient> {
  List.filled(cured, Patient { treatment, outcome: :cured, stone })
    + List.filled(treated - cured, Patient { treatment, outcome: :not_cured, stone })
}

fn main() {
  study = patients(:open_surgery, :small, cured: 81, treated: 87)
    + patients(:open_surgery, :large, cured: 192, treated: 263)
    + patients(:keyhole, :small, cured: 234, treated: 270)
    + patients(:keyhole, :large, cured: 55, treated: 80)

  report = crosstab.analyze_by_stratum(
    study,
    row: patient => patient.treatment,
    column: patient => patient.outcome,
    stratum: patient => patient.stone,
  )

  Console.print("{report}")
}

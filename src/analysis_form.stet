// A supplier's analysis, as it's being typed in.
import ./analysis { Analysis, Percent, Share }
import ./oxide { Oxide }
import ./typing { as_decimal }

// `name` is a material that's on the shelf already, unless `is_new`. `oxides` is in the order of
// `Oxide.all`, and a field that's blank counts as zero.
pub data AnalysisForm { name: Text, is_new: Bool, oxides: List<Text>, loss: Text }

pub data Mistake { message: Text }

pub fn AnalysisForm.blank() -> AnalysisForm {
  AnalysisForm { name: "", is_new: true, oxides: List.filled(Oxide.all.size, Text()), loss: "" }
}

pub fn AnalysisForm.filled(name: Str, existing: Analysis) -> AnalysisForm {
  oxides = Oxide.all.map(oxide => field_text(existing.oxides.get(oxide) else 0))
  AnalysisForm { name, is_new: false, oxides, loss: field_text(existing.loss) }
}

fn field_text(percent: Percent) -> Text {
  if percent == 0 { "" } else { percent.text().without_trailing_zeros() }
}

pub fn AnalysisForm.read(self) -> Analysis {
  var oxides = Map<Oxide, Percent>()
  for at, oxide in Oxide.all {
    percent = read_field(oxide.symbol, @oxides[at])
    if percent > 0 { oxides[oxide] = percent }
  }

  loss = read_field("LOI", @loss)
  Analysis.new(oxides, loss) catch bad {
    total = bad.total.text().without_trailing_zeros()
    fail Mistake { message: "Total {total}%. With the LOI, it has to be 97 to 103." }
  }
}

fn read_field(title: Str, typed: Str) -> Percent {
  if typed.is_blank() { return 0 }
  if Share.read(as_decimal(typed)) is some(share) and Percent.of(share) is some(percent) {
    return percent
  }

  fail Mistake { message: "{title} has to be from 0 to 100, with up to three decimals." }
}

// What the command prints.
import printf
import unicode
import ./panel { Pair }
import ./plan { Crowd, Plan }
import ./strands { Strands, per_pair, site_of }
import ./stretch { Stretch }
import ./targets { Target }
import ./tube { Tube, per_mille }

table Column        | title: Str        | alignment: unicode.Align {
  tube              | "tube"            | :right
  primer            | "primer"          | :left
  stretch           | "stretch"         | :left
  energy            | "ΔG"              | :right
  bound             | "bound"           | :right
  stuck             | "stuck"           | :right
  competitor        | "main competitor" | :left
  competitor_energy | "ΔG"              | :right
  takes             | "takes"           | :right
}

// A table with a row for each primer, and then a line about the weakest.
pub fn division(plan: Plan, strands: Strands, targets: [Target]) -> Text {
  var rows: List<List<Text>> = [Column.all.map(column => "{column.title}")]
  var shares = List<(F64, Int)>()
  filled =
    List.filled_by(plan.tube_count, tube => plan.pairs_in(tube)).filter(pairs => pairs.size > 0)
  for index, pairs in filled {
    if index > 0 { rows.push([]) }
    tube = Tube(strands, pairs)
    for primer in tube.primers() {
      strand = tube.members[primer]
      shares.push((tube.bound_share(primer), strand))
      cells: List<Text> = [
        "{index + 1}",
        strands.names[strand],
        stretch_text(plan.stretches[strand / per_pair], targets),
        energy_text(strands.energy(strand, site_of(strand))),
        percent(tube.bound_share(primer)),
        percent(tube.stuck_share(primer)),
      ]
      rows.push(cells + competitor_cells(tube, primer, strands))
    }
  }

  (share, weakest) = shares.min_by(each => each.0) else panic("a panel has a pair")
  name = printf.replace_control_chars(strands.names[weakest])
  unicode.format_table(rows, Column.all.map(column => column.alignment))
    + "\nThe weakest primer is {name}, with {percent(share)} bound.\n"
}

fn competitor_cells(tube: Tube, primer: Int, strands: Strands) -> List<Text> {
  competitor = tube.main_competitor(primer) else return ["none"]
  strand = tube.members[competitor.strand]
  name = if competitor.strand == primer {
    "itself"
  } else if competitor.taken == primer {
    strands.names[strand]
  } else {
    "{strands.names[strand]}, on its site"
  }

  [
    name,
    energy_text(strands.energy(strand, tube.members[competitor.taken])),
    percent(competitor.share),
  ]
}

fn stretch_text(stretch: Stretch, targets: [Target]) -> Text {
  "{targets[stretch.target].name}:{stretch.start}-{stretch.end}"
}

fn energy_text(energy: F64) -> Text {
  if energy.is_finite() { energy.to_fixed(1) } else { "-" }
}

fn percent(share: F64) -> Text { "{per_mille(share) / 10}.{per_mille(share) % 10}%" }

pub fn refusal(crowd: Crowd, pairs: [Pair], targets: [Target]) -> Text {
  names = crowd.pairs.map(pair => pairs[pair].name).join(", ")
  place = "position {crowd.position} of {targets[crowd.target].name}"
  "this needs at least {crowd.pairs.size} tubes, since these pairs all cover {place}: {names}"
}

import ./sample_years { best_first_year, nell }

// Nell has milk for two.
fn nell_raising(lambs: Int) -> Text {
  var settled = best_first_year()
  for id in 0..settled.lambs.size {
    settled.lambs[id].grown.raised_by = if id < lambs { nell } else { 0 }
  }

  milk_change(settled, nell)
}

test nell_raising {
  0 => "Up from 2: she raised none, and had milk to spare."
  1 => "Up from 2: she raised 1, and had milk to spare."
  2 => "No change: she raised 2."
  3 => "Down from 2: she raised 3, more than her milk."
}

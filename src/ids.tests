test "an id has one name however it's spelled, and halves of a pair stay apart" {
  expect Id.of_json("7")?.name == Id.of_json(`"\u0037"`)?.name
  expect Id.of_json(`"\ud83d"`) == Id.of_json(`"\uD83D"`)
  expect Id.of_json(`"\ud83d"`) != Id.of_json(`"\ud83e"`)
}

test "an id doesn't fit where the upstream would read it as something else" {
  (live, misfits): (Str, List<Place>) = each(
    (`"a/b c?é#"`, []),
    (`".."`, [:segment]),
    (`"."`, [:segment]),
    (`"%2e%2e"`, [:segment]),
    (`"a\u0000"`, [:segment, :header]),
    (`"a "`, [:header]),
    (`"a\nb: c"`, [:header]),
    (`"a\ud83d"`, [:segment, :query, :header]),
  )
  id = Id.of_json(live) else panic("it's an id")
  expect Place.all.filter(place => not id.fits(place)) == misfits
}

import ./errand { errands }
import ./survey { Survey }
import ./town { Town }

test "the old town has a mill stream, a great stair and a triangle, and nobody in it climbs" {
  pieces = Town.of(old_town()).pieces
  survey = Survey.of(pieces, :front)
  expect survey.endless.map(found => found.gain) == [18, 9, 12]
  expect survey.turning.size == 1 and survey.idle.is_empty()
  expect errands(pieces, survey.network).count(errand => errand.is_downhill_both_ways()) == 4
}

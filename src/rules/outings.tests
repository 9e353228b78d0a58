import ../../share/outing { OutingId }
import ../state { broken_by_outing, outing_by }

test "only its author or a head guide changes or deletes an outing" {
  (user_id, is_deleted) = (each("ann", "head", "bo"), each(false, true))
  broken = broken_by_outing(user_id, it => {
    if is_deleted {
      it.outings.clear()
    } else {
      it.outings[OutingId(0)] = outing_by("ann", pace: 50)
    }
  })

  if user_id == "bo" { expect broken.contains("only its author") } else { expect broken == "" }
}

test "an outing belongs to whoever added it" {
  (first, second) = (OutingId(0), OutingId(1))
  expect broken_by_outing("bo", it => { it.outings[second] = outing_by("bo") }) == ""
  expect broken_by_outing("head", it => { it.outings[second] = outing_by("bo") })
    .contains("belongs")
  expect broken_by_outing("head", it => { it.outings[first] = outing_by("head") })
    .contains("belongs")
}

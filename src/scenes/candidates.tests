// The list of held verses, with how each one fits.
import ../main { with_server }
import ./requests {
  add_many_verses, add_member, candidate_ids, leader, link_all, start_sequence, submit,
}

with main

test "the circle sees which verses fit, why the others don't, and where they might later" {
  with_server(() => {
    (sora, sequence) = (add_member("sora"), start_sequence())
    first = link_all(leader(), sequence, ["long autumn rain"])[0]
    for tags in ["short autumn", "short seasonless rain", "long autumn moon", "long winter"] {
      _ = submit(sora, sequence, tags)
    }

    _ = submit(sora, start_sequence(), "short autumn")
    page = sora.get("{sequence}/candidates")
    expect page.int_at("next_position") == 2 and page.int_at("items.size") == 4
    expect page.json_at("items.0.fits_next") == "true" and page.json_at("items.0.reasons") == "[]"
    expect page.json_at("items.1.fits_next") == "false"
    expect page.text_at("items.1.reasons.0.code") == "too_soon"
    expect page.json_at("items.1.later_positions") == "[4,6]"
    expect page.json_at("items.2.later_positions") == "[3]"
    expect page.json_at("items.3.later_positions") == "[]"

    expect sora.get("/verses/{page.int_at("items.1.verse.id")}/fit").body == page.json_at("items.1")
    expect sora.get("/verses/{first}/fit").text_at("code") == "already_linked"
    expect sora.get("/sequences/9/candidates").status() == 404
  })
}

test "pages miss no candidate, however few of them fit" {
  with_server(() => {
    sequence = start_sequence()
    add_many_verses(300)
    all = List.filled_by(300, at => at + 1)
    expect candidate_ids(sequence, "") == all
    expect candidate_ids(sequence, "fits_next=false&limit=70") == all.filter(id => id % 150 != 0)
    expect candidate_ids(sequence, "fits_next=true&limit=1") == [150, 300]
    expect leader().get("{sequence}/candidates?fits_next=true").int_at("items.size") == 2
  })
}

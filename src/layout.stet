// Makes the finished sheet for an edition. All that is shown or exported comes from here.
import ./campus { Campus, Edition }
import ./geometry { is_to_scale }
import ./placer
import ./sheet { Sheet }

pub fn lay_out(drawn: Campus, edition: Edition) -> Sheet {
  claim is_to_scale(result.frame, edition.crop, edition.scale)
  claim sheet.lists_each_place_once(result.entries, drawn, edition)
  claim sheet.has_every_entrance(result.entrances, drawn, edition)
  claim sheet.has_no_other_entrance(result.entrances, drawn, edition)
  claim sheet.keeps_each_pin(result.entries, edition)
  claim sheet.keeps_names_apart(result)
  claim sheet.lines_hide_no_building(result)
  claim sheet.has_directory_of(result, edition)
  claim sheet.has_rising_numbers(result)
  claim sheet.has_star_of(result, edition)

  // The search for positions has no say in which pinned labels are shown.
  claim sheet.shows_same_pins(result, Sheet.new(drawn, edition))

  var page = Sheet.new(drawn, edition)
  for index, proposal in placer.propose(page) {
    label = proposal else continue
    if not page.put(index, label) { panic("the placer proposed a label that breaks a rule") }
  }

  if not page.are_names_apart() { panic("the placer proposed labels that run together") }
  if not page.do_buildings_show() { panic("the placer proposed pointers that hide a building") }
  if not page.do_numbers_rise() { panic("the placer proposed numbers that are out of order") }
  page
}

// Whether the pointer or the keyboard is in the list of requests, which holds it still.
var is_pointed_at = false
var has_focus = false

// A clicked tree hands the focus back to the list when it closes, though she never moved it there.
var is_focus_from_click = false

pub live is_held = @is_pointed_at or @has_focus

pub fn point(is_inside: Bool) { @is_pointed_at = is_inside }

pub fn focus(is_inside: Bool) { @has_focus = is_inside and not @is_focus_from_click }

pub fn move_by_keys() {
  @is_focus_from_click = false
  @has_focus = true
}

pub fn note_opened_row(is_by_pointer: Bool) { @is_focus_from_click = is_by_pointer }

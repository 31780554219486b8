// What a terminal sends for each key, and the keys that do each job in the form.

pub const enter = "\r"
pub const tab = "\t"
pub const shift_tab = "\x1b[Z"
pub const escape = "\x1b"
pub const backspace = "\x7f"
pub const delete = "\x1b[3~"
pub const up = "\x1b[A"
pub const down = "\x1b[B"
pub const right = "\x1b[C"
pub const left = "\x1b[D"
pub const home = "\x1b[H"
pub const end = "\x1b[F"
pub const ctrl_c = "\x03"
pub const ctrl_h = "\x08"
pub const ctrl_o = "\x0f"
pub const ctrl_q = "\x11"
pub const ctrl_z = "\x1a"

// These are Ctrl-U and Ctrl-W.
pub const erase_field = "\x15"
pub const erase_word = "\x17"

pub const open_form = "e"

// Fills in an empty form with the ranks and each name and handicap, with Enter after each.
pub fn fill_in(ranks: Str, players: [(Str, Str)]) -> Text {
  ranks + enter + players.map(((name, handicap)) => name + enter + handicap + enter).join("")
}

// Fills in an empty form and submits it. Enter on an empty row goes to the button.
pub fn new_card(ranks: Str, players: [(Str, Str)]) -> Text {
  past_empty_row = if players.size < 4 { enter } else { "" }
  fill_in(ranks, players) + past_empty_row + enter
}

// Goes through a form that has just opened with Enter alone, and submits it as it is.
pub fn enter_through(player_count: Size) -> Text {
  new_card("", List.filled(player_count, ("", "")))
}

// The rest work from anywhere in the form, however many players it has, so they can be joined in
// any order. They find their way from the list of matches, which is where Ctrl-O goes.
const to_off_the_lowest = ctrl_o + enter
const to_front_and_back = to_off_the_lowest + enter
pub const to_button = to_front_and_back + enter
const to_ranks = to_button + tab

// Rows are counted from 1, as the form shows them.
fn to_name(row: Int) -> Text { to_ranks + tab.repeat(2 * row - 1) }

pub fn set_ranks(ranks: Str) -> Text { to_ranks + erase_field + ranks }

pub fn add_rank(rank: Int) -> Text { "{to_ranks} {rank}" }

pub fn set_handicap(row: Int, handicap: Str) -> Text { to_name(row) + tab + erase_field + handicap }

pub fn remove_player(row: Int) -> Text { to_name(row) + erase_field + tab + erase_field }

pub fn set_matches(list: Str) -> Text { ctrl_o + erase_field + list }

pub const tick_off_the_lowest = "{to_off_the_lowest} "
pub const tick_front_and_back = "{to_front_and_back} "
pub const submit = to_button + enter

// Opens the form from the card, makes these changes and submits it.
pub fn correct(changes: Str) -> Text { open_form + changes + submit }

// What the player is told about saving their shelf, and on leaving.
import printf
import ./biography
import ./game { Game }

// Whether the shelf is saved, as the player leaves.
pub type Standing =
  | kept(Text)  // This is the name of its file.
  | nothing_to_lose
  | unsaved

pub type Exit = quit | end_of_input

// A sentence that names a file isn't wrapped, since that could break the name or change its spaces.
fn unwrapped(sentence: Str) -> Text { "{printf.replace_control_chars(sentence)}\n" }

pub fn kept_in(name: Str) -> Text { unwrapped("Your shelf is kept in {name}.") }

pub fn not_saved(name: Str) -> Text {
  unwrapped("Your shelf couldn't be saved to {name}. Type save and another name.")
}

pub fn name_taken(name: Str) -> Text {
  unwrapped("There's already a file called {name}. Choose another name.")
}

pub const name_needed = "Type it like this: save my-shelf\n"

pub const quit_warning = "Your shelf isn't saved. Type save and a name, or quit again to leave.\n"

pub fn last_words(game: Game, standing: Standing, exit: Exit) -> Text {
  // A player who leaves before the ending still gets to see their letters.
  is_unseen = game.customer() is not none and not biography.alphabet(game.past()).is_empty()
  letters = if is_unseen { "{biography.script(game)}\n" } else { "" }
  shelf: Text = match standing {
    :kept(name) => kept_in(name)
    :nothing_to_lose => ""
    :unsaved if exit == :quit => ""  // The last quit was answered with the warning.
    :unsaved => "Your shelf wasn't saved.\n"
  }

  "{letters}{shelf}You put down the reed.\n"
}

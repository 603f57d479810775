// What each sign looks like: as a picture, when it's drawn in a hurry, and as a letter.
import ./conventions { Tablet, is_adopted, is_letter }
import ./signs { Sign, Value }

// Three rows of the same width.
pub type Shape = [Str; 3]

pub table picture(sign: Sign) -> Shape {
  :ox     => [`\___/`, `(o o)`, ` \_/ `]
  :sun    => [`\ | /`, `-(_)-`, `/ | \`]
  :boat   => [`  |\ `, `__|_\`, `\___/`]
  :house  => [` /^\ `, `/___\`, `|_n_|`]
  :eye    => [` \|/ `, `<(o)>`, `  ~  `]
  :reed   => [`  /) `, ` \|/ `, `__|__`]
  :fish   => [`  __ `, `><_o>`, `  '  `]
  :hand   => [` ||||`, `\|  |`, ` \__/`]
  :tree   => [` @@@ `, `@@@@@`, ` _|_ `]
  :man    => [`  o  `, ` /|\ `, ` / \ `]
  :woman  => [`  o  `, ` /V\ `, `/___\`]
  :water  => [`/\/\/`, `/\/\/`, `/\/\/`]
  :snake  => [`  _o<`, ` (_  `, `~__) `]
  :star   => [` \|/ `, `--*--`, ` /|\ `]
  :mouth  => [` _ _ `, `(===)`, ` '-' `]
  :barley => [` \|/ `, ` \|/ `, `  |  `]
  :arrow  => [` /|\ `, `  |  `, ` /^\ `]
  :jar    => [` )_( `, `(   )`, ` \_/ `]
  :owl    => [`{o,o}`, `/)_) `, ` " " `]
  :moon   => [` .-. `, `( (  `, ` '-' `]
}

pub table worn(sign: Sign) -> Shape {
  :ox     => [`\_/`, `\ /`, ` v `]
  :sun    => [` _ `, `(.)`, `   `]
  :boat   => [` | `, `_|_`, `   `]
  :house  => [`___`, `| |`, `| |`]
  :eye    => [`   `, `<->`, `   `]
  :reed   => [` /)`, ` | `, ` | `]
  :fish   => [`   `, `><>`, `   `]
  :hand   => [`|||`, `\|/`, ` | `]
  :tree   => [` | `, `(|)`, ` | `]
  :man    => [` \ `, ` | `, `/ \`]
  :woman  => [` . `, `/ \`, `---`]
  :water  => [`   `, `~~~`, `~~~`]
  :snake  => [` _.`, `(_ `, `._)`]
  :star   => [`\|/`, ` | `, `/|\`]
  :mouth  => [` _ `, `(=)`, `   `]
  :barley => [`\ /`, `=|=`, ` | `]
  :arrow  => [`/|\`, ` | `, ` | `]
  :jar    => [`> <`, `(_)`, `   `]
  :owl    => [`o o`, `(_)`, `   `]
  :moon   => [` _ `, `(  `, ` - `]
}

pub table letter(sign: Sign) -> Str {
  :ox     => "∀"
  :sun    => "ʘ"
  :boat   => "⊥"
  :house  => "Π"
  :eye    => "θ"
  :reed   => "Γ"
  :fish   => "∝"
  :hand   => "Ψ"
  :tree   => "Φ"
  :man    => "λ"
  :woman  => "Δ"
  :water  => "≈"
  :snake  => "ς"
  :star   => "Ж"
  :mouth  => "Ξ"
  :barley => "¥"
  :arrow  => "↑"
  :jar    => "Ʊ"
  :owl    => "Ö"
  :moon   => "Є"
}

pub fn letter_shape(sign: Sign) -> Shape { [" ", letter(sign), " "] }

// How the sign is drawn once these tablets have been written.
pub fn shape_after(past: [Tablet], sign: Sign) -> Shape {
  if is_letter(past, sign) { return letter_shape(sign) }
  if is_adopted(past, Value { sign, role: :first_sound }) { worn(sign) } else { picture(sign) }
}

// How the sign is drawn to be read with this value. A lesson can bring a letter's picture back.
pub fn shape_as(past: [Tablet], value: Value) -> Shape {
  if value.role == :picture and is_letter(past, value.sign) { return picture(value.sign) }
  shape_after(past, value.sign)
}

// The fields that take a number. They read their own text, since one that's tied to a number can
// only say that an entry isn't valid, and not what it takes.
import unicode
import widgets/toasts
import ./rules/callout { Tolerance }
import ./rules/job { Microns, Newtons }
import ./rules/plate { X, Y }

pub table Field | label: Str         | refusal: Str {
  force         | "Clamp force (N)"  | "The force must be a whole number from 1 to 5000 N."
  speck         | "Speck (µm)"       | "The speck must be a whole number from 1 to 500 µm."
  x             | "X"                | "X must be a whole number from 0 to 320 mm."
  y             | "Y"                | "Y must be a whole number from 0 to 240 mm."
  along         | "From corner (mm)" | "The distance must be a whole number, 0 mm or more."
  tolerance     | "Tolerance (µm)"   | "The tolerance must be a whole number from 1 to 5000 µm."
}

// It's none if the field refuses this text.
pub fn Field.read(self, text: Str) -> Int? {
  number = try whole_number(text)
  match self {
    :force => Newtons.of(number)
    :speck => Microns.of(number)
    :x => X.of(number)
    :y => Y.of(number)
    :along => Size.of(number)
    :tolerance => Tolerance.of(number)
  }
}

// It may have the digits of any script, and a comma after its thousands.
fn whole_number(text: Str) -> Int? {
  var plain = ""
  for char in unicode.trim(text).chars {
    plain.add(unicode.digit_value(char).map(digit => "{digit}") else "{char}")
  }

  (thousands, some(rest)) = plain.cut(',') else return plain.to_int()
  if rest.size == 3 and (try thousands.to_int()) != 0 { (thousands + rest).to_int() } else { none }
}

pub view NumberField(field: Field, number: Int?, on.accept: Int, on.clear) {
  fn enter(text: Str) {
    // Only a tolerance may be left blank.
    if field == :tolerance and unicode.trim(text).is_empty() { return on.clear() }
    typed = field.read(text) else return toasts.show(field.refusal, kind: :error)
    on.accept(typed)
  }

  <label class="setting">
    {field.label}
    <input inputmode="numeric" value={number.map(it => "{it}") else ""} on.change={enter(value)}/>
  </label>
}

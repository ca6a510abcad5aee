// What every key does on other keyboards. test/keyboards.py presses a few in a real browser.
import unicode
import widgets/shortcuts
import ./keyboard { Deed, deed_for }

// What each layout types in the places where a US keyboard has these.
const places = "1234qwertyuiopasdfghjkl;zxcvbnm"

const latin_layouts = [
  places,
  "&é\"'azertyuiopqsdfghjklmwxcvbn,",  // French
  "+ěščqwertzuiopasdfghjklůyxcvbnm",   // Czech
  "1234',.pyfgcrlaoeuidhtns;qjkxbm",   // Dvorak
  "1234fgğıodrnhpuieaütkmlyjövcçzs",   // Turkish F
  "ăâêôqwertyuiopasdfghjkl;zxcvbnm",   // Vietnamese
  "1234ẹwẹṣtyụiọpasdḍgḥjkl;zxcvbnṃ",   // Made up, with Latin letters from far on in Unicode.
]

const other_layouts = [
  "1234йцукенгшщзфывапролджячсмить",  // Russian
  "1234;ςερτυθιοπασδφγηξκλ΄ζχψωβνμ",  // Greek
  "1234/'קראטוןםפשדגכעיחלךףזסבהנמצ",  // Hebrew
  "۱۲۳۴ضصثقفغعهخحشسیبلاتنمکظطزرذدپ",  // Persian

  // Thai types some of its vowels as combining marks.
  "ๅ/-ภๆไำพะัีรนยฟหกดเ้่าสวผปแอิืท",
]

table on_a_us_keyboard(key: Char, has_shift: Bool) -> Deed? {
  '1' | false => :pick(0)
  '2' | false => :pick(1)
  '3' | false => :pick(2)
  'r' | false => :turn(1)
  'r' | true  => :turn(-1)
  'u' | false => :undo
  'u' | true  => :redo
  'h' | false => :hint
  'm' | false => :toggle_marks
  'f' | false => :step_ahead(1)
  'f' | true  => :step_ahead(-1)
  _   | _     => none
}

fn code_of(place: Char) -> Text {
  if place == ';' { return "Semicolon" }
  if place.is_digit() { "Digit{place}" } else { "Key{place.upper_ascii()}" }
}

fn deed(event: KeyEvent) -> Deed? {
  var listener = shortcuts.Listener()
  deed_for(edit listener, event)
}

test "a key goes by its Latin letter, or else by its place, and is left alone with Ctrl, Alt or Meta" {
  (layouts, is_latin) = each((latin_layouts[..], true), (other_layouts[..], false))
  (shift, has_caps_lock) = (each(false, true), each(false, true))
  for layout in layouts {
    typed = layout.chars.list()
    expect typed.size == places.size
    for i, place in places.chars.list() {
      // With Shift, the top row types something else again.
      if shift and place.is_digit() { continue }
      key = if shift != has_caps_lock { unicode.upper_char(typed[i]) } else { typed[i] }
      event = KeyEvent { key: "{key}", code: code_of(place), shift }
      meant = if is_latin and not place.is_digit() { key.lower_ascii() } else { place }
      expect (layout, key, deed(event)) == (layout, key, on_a_us_keyboard(meant, shift))
      for held in [
        KeyEvent { ..event, ctrl: true },
        KeyEvent { ..event, alt: true },
        KeyEvent { ..event, meta: true },
        KeyEvent { ..event, ctrl: true, alt: true },
      ] {
        expect (held, deed(held)) == (held, none)
      }
    }
  }
}

test "a number that's typed with Shift or on the keypad picks a stone, and a sign with Shift doesn't" {
  expect deed(KeyEvent { key: "2", code: "Digit2", shift: true }) == :pick(1)
  expect deed(KeyEvent { key: "3", code: "Numpad3" }) == :pick(2)
  expect deed(KeyEvent { key: "@", code: "Digit2", shift: true }) is none
  expect deed(KeyEvent { key: "Dead", code: "Digit1" }) == :pick(0)
  expect deed(KeyEvent { key: "Dead", code: "KeyU" }) is none
}

test "with Shift, an Arabic letter's key does the same though it then types a sign or an accent" {
  expect deed(KeyEvent { key: "‘", code: "KeyU", shift: true }) == :redo
  expect deed(KeyEvent { key: "]", code: "KeyF", shift: true }) == :step_ahead(-1)
  expect deed(KeyEvent { key: "\u{64c}", code: "KeyR", shift: true }) == :turn(-1)
}

// Finds the letters that can't be read apart from the one before, though they may begin a grapheme.
import unicode
import ./ruler { Measure }

// How the text so far ends.
pub data Syllable {
  ends_in_leading_vowel: Bool = false,
  ends_in_consonant: Bool = false,  // a Thai or Lao one, and any marks on it
  ends_in_virama: Bool = false,
}

pub fn Syllable.continues_with(self, char: Char) -> Bool {
  @ends_in_leading_vowel and is_consonant(char)
    or @ends_in_consonant and is_following_vowel(char)
    or @ends_in_virama and unicode.is_letter(char)
}

pub fn Syllable.add(edit self, char: Char, measure: Measure) {
  @ends_in_leading_vowel = is_leading_vowel(char)
  @ends_in_consonant = is_consonant(char) or @ends_in_consonant and measure.kind is :mark
  @ends_in_virama = measure.is_virama
}

// In each of these, the Thai characters come first, and then the Lao ones.
fn is_leading_vowel(char: Char) -> Bool { Int(char) is 0xe40..=0xe44 | 0xec0..=0xec4 }

fn is_following_vowel(char: Char) -> Bool {
  Int(char) is 0xe30 | 0xe32 | 0xe33 | 0xeb0 | 0xeb2 | 0xeb3
}

// Lao's first range has gaps.
fn is_consonant(char: Char) -> Bool {
  Int(char) is 0xe01..=0xe2e | 0xe81..=0xeae | 0xedc..=0xedf and unicode.is_letter(char)
}

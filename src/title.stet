// What the towers are called. Each begins with the title that the old survey gave its site.

import json { Json }
import ./sites { Site }

const max_characters = 24

// A title that a keeper has chosen.
pub type Title { pub readonly words: Text }

pub Title is Equal
pub Title is Json

pub Title is Shown {
  fn text(self) -> Text { @words }
}

pub Title is FromText {
  misfit = "must be 1 to 24 characters, with no control or invisible characters"

  fn read(text: Str) -> Title? {
    if text.chars.any(is_invisible) { none } else { Title.read_saved(text) }
  }

  // Stored titles may have invisible characters, since those were once allowed.
  fn read_saved(text: Str) -> Title? {
    words = text.trim_chars(" ")
    if not (1 <= words.char_count() <= max_characters) or words.has_controls() { return none }
    Title { words }
  }
}

table is_invisible(character: Char) -> Bool {
  '\u{a0}' or '\u{ad}' or '\u{61c}' or '\u{3000}' or '\u{3164}' or '\u{feff}' => true
  '\u{2000}'..='\u{200f}' or '\u{2028}'..='\u{202f}' or '\u{205f}'..='\u{206f}' => true
  else => false
}

// Every tower's title at one time.
pub data Titles { chosen: Map<Site, Title> = Map() }

pub fn Titles.of(self, site: Site) -> Text {
  if @chosen.get(site) is some(title) { title.words } else { site.first_title }
}

// Whether a tower other than the one at `site` has this title, or began with it.
pub fn Titles.is_taken(self, words: Str, site: Site) -> Bool {
  Site.all.any(other => {
    other != site and (is_same(words, @of(other)) or is_same(words, other.first_title))
  })
}

fn is_same(one: Str, other: Str) -> Bool { one.lower_ascii() == other.lower_ascii() }

// No two towers have the same title, and each could go back to its first.
pub spec fn Titles.are_distinct(self) -> Bool {
  every site: Site {
    every other: Site {
      if other != site {
        @of(other).lower_ascii() != @of(site).lower_ascii()
          and @of(other).lower_ascii() != site.first_title.lower_ascii()
      }
    }
  }
}

// So a new coast begins with distinct titles, which `State.rules` proves that every change keeps.
pub proof fn first_titles_are_distinct() { claim Titles {}.are_distinct() }

// So a keeper can always go back to their tower's first title.
pub proof fn first_title_is_never_taken(titles: Titles, site: Site) {
  require titles.are_distinct()
  claim not titles.is_taken(site.first_title, site)
}

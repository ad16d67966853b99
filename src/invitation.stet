// The phrase that a group passes around, and that a newcomer needs in order to join.
import settings { Secret }
import sha256

const min_chars = 8

// With no phrase, anyone may join.
pub type Invitation { phrase: Secret? }

pub fn from_settings() -> Invitation {
  // `settings` takes an empty variable for an unset one, which would leave joining open.
  is_empty = Env.names().has("INVITATION") and not settings.has("INVITATION")
  phrase = settings.secret("INVITATION")
  if is_empty or (phrase is some(secret) and secret.expose().char_count() < min_chars) {
    fail settings.invalid("INVITATION", "has to have at least {min_chars} characters")
  }

  Invitation { phrase }
}

pub fn Invitation.admits(self, offered: Str?) -> Bool {
  claim result == (@phrase is none or @phrase is some(phrase) and offered == phrase.expose())

  phrase = @phrase else return true
  offered is some(text) and sha256.constant_time_eq(text, phrase.expose())
}

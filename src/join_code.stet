// The setting JOIN_CODE, which closes sign-up to anyone who doesn't know it.
import settings { Secret }
import sha256

const least_characters = 16

// With no secret, anyone may join.
pub type JoinCode { secret: Secret? }

pub fn from_settings() -> JoinCode {
  // `settings` takes an empty variable for one that isn't set, which would leave sign-up open.
  is_set = Env.names().has("JOIN_CODE")
  secret = settings.secret("JOIN_CODE")
  if is_set and (secret?.expose().char_count() else 0) < least_characters {
    fail settings.invalid("JOIN_CODE", "must have at least {least_characters} characters")
  }

  JoinCode { secret }
}

pub fn JoinCode.admits(self, sent: Text?) -> Bool {
  claim result
    == if @secret is some(secret) {
      sent is some(code) and code.bytes == secret.expose().bytes
    } else {
      true
    }

  secret = @secret else return true
  sent is some(code) and sha256.constant_time_eq(code, secret.expose())
}

// The code that the server's owner gives to the people they invite.
import settings { Secret }
import sha256

// With no code, anyone may join.
pub type JoinCode { code: Secret? }

pub fn from_settings() -> JoinCode {
  // `settings` takes an empty value as unset, which would let everyone in.
  is_set = Env.names().has("JOIN_CODE")
  code = settings.secret("JOIN_CODE")
  if is_set and not (code is some(given) and is_well_formed(given.expose())) {
    fail settings.invalid("JOIN_CODE", "must be 16 to 200 ASCII letters, digits or hyphens")
  }

  JoinCode { code }
}

fn is_well_formed(code: Str) -> Bool {
  16 <= code.size <= 200 and code.bytes.all(b => b.is_letter() or b.is_digit() or b == '-')
}

pub fn JoinCode.admits(self, sent: [u8]?) -> Bool {
  claim result
    == (@code is none
      or (@code is some(code) and sent is some(given) and given == code.expose().bytes))

  code = @code else return true
  sent is some(given) and sha256.constant_time_eq(given, code.expose())
}

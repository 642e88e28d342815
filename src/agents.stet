// Which accounts may start an auction. Whoever runs the server decides, by the setting AGENTS.
import net
import settings
import server/members { Members }

pub type Agents = everyone | only(ids: Set<Text>)

// `host` is the address that the server listens on.
pub fn from_settings(host: Str, accounts: Members) -> Agents {
  // `settings` takes an empty variable for a missing one, but an empty list approves nobody.
  if Env.get("AGENTS") is not none {
    names = settings.list("AGENTS") else []
    return :only(Set.of(names.map(name => listed_id(accounts, name))))
  }

  if net.is_loopback(host) and not settings.has("HOSTS") { :everyone } else { :only(Set()) }
}

// A name that's still free is refused, or a stranger could join under it and be approved at the
// next start. As at login, this finds an older account whose name is an email address.
fn listed_id(accounts: Members, name: Str) -> Text {
  member =
    accounts.any_by_name(name) else fail settings.invalid("AGENTS", "no account is named {name}")
  member.id
}

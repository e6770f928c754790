// Every outing needs a name, and no two may share one. A club doesn't insist on this, since an old
// plan can have two names that now count as the same. So it's asked whenever a name is typed.
import unicode
import ./reach { Outing }
import ./spelling { key_for }

pub type Verdict = allowed | blank | taken

// `owner` is the outing that's being changed, or none for a new one. It may always keep its name.
pub fn judge(name: Str, owner: Outing?, on_offer: [Outing]) -> Verdict {
  name_key = key_for(name)
  is_kept = owner is some(it) and unicode.trim(name) == it.name
  if not is_kept
      and on_offer.any(other => other.id != owner?.id and key_for(other.name) == name_key) {
    return :taken
  }

  if name_key.is_empty() { :blank } else { :allowed }
}

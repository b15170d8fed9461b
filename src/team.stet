// Everyone with an account, under names that tell them apart.
import unicode
import server/members { Member }
import ./access
import ./account
import ./state { State }

// Anyone with an account. No two have the same `name`.
pub data Teammate { key id: Text, name: Text, is_active: Bool }

// A name that's shared is followed by its address. So is one that could pass for such a pair.
pub fn teammates(db: State, everyone: [Member]) -> List<Teammate> {
  var counts = Map<Text, Int>()
  for member in everyone {
    counts.get_or_insert(name_key(account.name_of(db, member.id)), 0) += 1
  }

  everyone
    .map(member => {
      name = account.name_of(db, member.id)
      is_clear = counts.get(name_key(name)) == 1 and not name.has('@')
      Teammate {
        id: member.id,
        name: if is_clear { name } else { "{name} ({member.name})" },
        is_active: access.is_active(member),
      }
    })
    .sorted_by(it => name_key(it.name))
}

// A page draws any run of spaces as one.
fn name_key(name: Str) -> Text { unicode.name_key(unicode.words(name).join(" ")) }

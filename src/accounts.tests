import server/scenarios { as_user }
import ./samples { cautious_offer }
import ./scenes { DraftBody, Right, seal_as, sign_up_cast, try_join, try_login, with_server }

with scenarios

const password = "a long password"

test "an email address is refused as a name, since no agent could invite it" {
  with_server(() => {
    expect try_join("rights@ash.example", password).text_at("error") == "bad_name"
    expect try_login("rights@ash.example", password).status() == 401
  })
}

// Each printable ASCII character and some others, at the start of a name, inside it and at its end.
fn odd_names() -> List<Text> {
  marks = List.filled_by(95, i => "{Char(u8(32 + i))}") + ["é", "e\u{301}", "ß", "İ", "書", "＠"]
  List
    .filled_by(marks.size, i => ["{marks[i]}first{i}", "in{marks[i]}side{i}", "last{i}{marks[i]}"])
    .flat_map(names => names)
}

test "whoever gets an account can be invited, and given the right to top, by its name" {
  set_time_limit(2m)
  usual: List<Text> = [
    "Farrar, Straus & Giroux",
    "O'Reilly",
    "W. W. Norton",
    "Éditions du Seuil",
    "講談社",
  ]
  with_server(() => {
    cast = sign_up_cast()
    for name in usual + odd_names() {
      joined = try_join(name, password)
      if joined.status() != 200 {
        expect joined.text_at("error") == "bad_name" and not usual.has(name)
        continue
      }

      publisher = as_user("publisher").with_login(joined)
      path =
        cast.open(DraftBody { publishers: [name, "birch"], topping: Right { publisher: name } })
      expect seal_as(publisher, path, cautious_offer()).status() == 200
      expect publisher.get(path).text_at("topping.publisher") == name
    }
  })
}

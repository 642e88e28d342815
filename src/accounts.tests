import json
import server/scenarios { Reply, anonymous }
import ./scenes { with_server }

with scenarios

fn post_login(path: Str, name: Str) -> Reply {
  anonymous()
    .post(path, json.object().put("name", name).put("password", "a long password").finish())
}

test "an email address is refused as a name, since no agent could invite it" {
  with_server(() => {
    expect post_login("/join", "rights@ash.example").text_at("error") == "bad_name"
    expect post_login("/login", "rights@ash.example").status() == 401
  })
}

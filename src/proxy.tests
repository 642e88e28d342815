// The server behind a proxy, with the settings that README.md gives for that.
import tasks
import server/scenarios { TestClient, anonymous, start, wait }
import ./scenes { Cast, sign_up_cast, try_login, with_server }

with scenarios

const readme: [u8] = embed "../README.md"

// Those on the first command line in that section.
fn readme_settings() -> List<Text> {
  text = readme.utf8_lossy()
  section = text.cut_text("## Behind a proxy\n").1 else panic("README.md has that section")
  command =
    section.lines().first_where(line => line.ends_with(" tmp/main")) else panic("it has one")
  command.words().filter(word => word.contains("=")).map(word => copy word)
}

// This client's requests, as the proxy passes them on.
fn proxied(client: TestClient, forwarded_for: Str = "198.51.100.9") -> TestClient {
  client.with_host("books.example").with_header("x-forwarded-for", forwarded_for)
}

test "a stranger's wrong passwords don't keep a publisher from logging in" {
  set_time_limit(2m)
  publisher = proxied(anonymous())

  // The second has written the publisher's address in the header, and the proxy has added theirs.
  stranger = proxied(anonymous(), each("203.0.113.7", "198.51.100.9, 203.0.113.7"))
  with_server(() => {
    _ = sign_up_cast()
    start(readme_settings())
    (guesses, logins) = tasks.all(
      () => tasks.map_index(40, turn => {
        wait(25ms * turn)
        each_period(45, 1s, () => try_login("prior", "a wrong guess", from: stranger).status())
      }),
      () => {
        wait(1s)
        each_period(11, 4s, () => try_login("prior", "prior password", from: publisher).status())
      },
    )

    expect logins == List.filled(11, 200)
    expect guesses.sum(statuses => statuses.count(status => status == 429)) > 1700
  })
}

test "an auction can be run at the public name, and at no other" {
  with_server(() => {
    cast = sign_up_cast()
    start(readme_settings())
    path = Cast { ..cast, agent: proxied(cast.agent), ash: proxied(cast.ash) }.open_with_offers()
    expect proxied(cast.ash).get("{path}/offer").status() == 200
    expect proxied(cast.ash).with_host("other.example").get("{path}/offer").status() == 421
  })
}

// Returns the status of each call.
fn each_period(count: Int, period: Duration, call: fn() -> Int) -> List<Int> {
  began = Clock.monotonic()
  List.filled_by(count, i => {
    _ = tasks.sleep(began + period * i - Clock.monotonic())
    call()
  })
}

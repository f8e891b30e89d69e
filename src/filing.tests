// These tests run `witness check` against a fake court.
import net { Net }
import random
import tls { Tls }
import server/scenarios {
  Behavior, FakeResponse, PeerRequest, PeerResponse, Peers, peer_address, run_command, set_peer,
  set_peer_behavior,
}
import ./main

with scenarios

// Each receipt is ready at the third time of asking.
shared type FakeCourt { documents: List<Text> = [], polls: Int = 0 }

FakeCourt is Peers {
  fn respond(edit self, request: PeerRequest) -> FakeResponse {
    if request.route is ["POST", "sign-in"] {
      if request.text_at("user") != "probe" or request.text_at("password") != "placeholder" {
        return FakeResponse { status: 401 }
      }

      return FakeResponse { body: `{"token": "t1"}` }
    }

    if request.route is [_, "login"] { return FakeResponse { body: "<h1>Please sign in</h1>" } }

    expect not request.body.contains("placeholder")
    expect request.header("authorization") == "Bearer t1"
    if request.route is ["POST", "filings"] {
      expect not @documents.has(request.body)  // An old receipt must never pass for a new one.
      @documents.push(request.body)
      return FakeResponse { status: 201, body: `{"id": "f1"}` }
    }

    expect request.route is ["GET", "filings", "f1", "receipt"]
    @polls += 1
    if @polls % 3 != 0 { return FakeResponse { status: 202 } }
    digest = codec.hex(sha256.sha256(@documents[@documents.size - 1]))
    FakeResponse { body: json.encode(Receipt { sha256: digest }) }
  }
}

with Peers = FakeCourt {}

fn with_court(scene: fn()) {
  variables: [Str] = ["COURT_URL={peer_address("court")}", "COURT_USER=probe"]
  scenarios.run(main.main, autostart: false, settings: variables, scene)
}

fn checked(password: Str = "placeholder") -> (Outcome, Step?) {
  began = Clock.now()
  result = run_command("COURT_PASSWORD={password} check")
  expect result.exit_code == 0 and result.stderr == "" and not result.stdout.contains(password)
  expect Clock.now() - began < 61s
  found = json.decode<Answer>(result.stdout)
  (found.outcome, found.step)
}

test "a check passes once the receipt matches the document" {
  with_court(() => {
    expect checked() == (:passed, none) and checked() == (:passed, none)
    expect Peers.documents.size == 2
  })
}

table path_of(step: Step) -> Str {
  :sign_in => "/sign-in"
  :upload  => "/filings"
  :receipt => "/filings/f1"
}

test "a court that breaks at any step fails the check there" {
  step = each(Step.all)
  response: PeerResponse = each(:status(500), :status(503), :stall, :drop)
  with_court(() => {
    set_peer_behavior("court", Behavior { path: path_of(step), response })
    expect checked() == (:failed, step)
  })
}

test "a maintenance page at any step fails the check there" {
  step = each(Step.all)
  with_court(() => {
    set_peer_behavior("court", Behavior { path: path_of(step), body: "<h1>Back soon</h1>" })
    expect checked() == (:failed, step)
  })
}

test "a check fails if the court isn't listening, or the receipt is wrong or never comes" {
  with_court(() => {
    set_peer_behavior("court", Behavior { path: path_of(:receipt), body: `{"sha256": "00"}` })
    expect checked() == (:failed, :receipt)
    set_peer_behavior("court", Behavior { path: path_of(:receipt), response: :status(202) })
    expect checked() == (:failed, :receipt)
    set_peer("court", :down)
    expect checked() == (:failed, :sign_in)
  })
}

test "a probe that's turned away, or isn't set up, doesn't blame the court" {
  with_court(() => {
    expect checked("out-of-date") == (:inconclusive, :sign_in)
    set_peer_behavior("court", Behavior { path: path_of(:upload), response: :status(429) })
    expect checked() == (:inconclusive, :upload)

    unset = run_command("check")
    expect unset.exit_code == 2 and unset.stdout == "" and unset.stderr.contains("COURT_PASSWORD")
  })
}

// If the redirect were followed, the page that it leads to would count as a failure.
test "a probe that's refused at any step, or sent to a page for signing in, doesn't blame the court" {
  (step, status) = (each(Step.all), each(302, 303, 307, 401, 403))
  headers: List<(Text, Text)> = [("location", "/login")]
  with_court(() => {
    set_peer_behavior("court", Behavior { path: path_of(step), response: :status(status), headers })
    expect checked() == (:inconclusive, step)
  })
}

test blame {
  :not_sent(:refused(:lookup_failed))              => :inconclusive
  :not_sent(:refused(:no_such_host))               => :inconclusive
  :not_sent(:refused(:unreachable))                => :inconclusive
  :not_sent(:refused(:other))                      => :inconclusive
  :not_sent(:refused(:not_listening))              => :failed
  :not_sent(:denied)                               => :inconclusive
  :not_sent(:needs_client_certificate)             => :inconclusive
  :not_sent(:timed_out)                            => :failed
  :not_sent(:peer_closed)                          => :inconclusive
  :invalid("bad header")                           => :inconclusive
  :truncated(200, :ended_early)                    => :failed
  :truncated(401, :ended_early)                    => :inconclusive
  :too_large(200, :body)                           => :inconclusive
  :too_large(503, :body)                           => :failed
  :not_sent(:untrusted(:expired_or_not_yet_valid)) => :failed
  :not_sent(:untrusted(:chain))                    => :inconclusive
  :not_sent(:too_many)                             => :inconclusive
  :canceled(none)                                  => :inconclusive
}

// ## The way to the court

test longest_harmless_lookup {
  10ms, 60s => 500ms
  3s, 60s   => 6s
  3s, 8s    => 4s
  3s, 200ms => 500ms
}

// How long each stage of a call takes, before the fake court gets the request.
data Way {
  lookup: Duration = 0s,
  dial: Duration = 0s,
  handshake: Duration = 0s,
  silent_after: Duration = 24h,  // how far into the check the name server stops answering
}

data SlowNet { way: Way, began: Moment }

fn SlowNet.wait_for_name_server(self) -> Bool {
  is_silent = Clock.now() - @began >= @way.silent_after
  tasks.sleep(if is_silent { 24h } else { @way.lookup }) is :woke
}

SlowNet is Dns {
  fn lookup(self, name: net.Host) -> Dns.lookup {
    if @wait_for_name_server() { Dns.lookup(name) } else { :canceled }
  }
}

SlowNet is Net {
  // Like the real one, it does a lookup of its own, and doesn't say which wait timed out.
  fn connect(self, host: net.Host, port: net.Port) -> Net.connect {
    if not @wait_for_name_server() or tasks.sleep(@way.dial) is not :woke { return :canceled }
    Net.connect(host, port)
  }

  forward listen,
    listen_as,
    accept,
    connect_public,
    read,
    write,
    write_pieces,
    write_counted,
    read_some,
    peek,
    write_some,
    wait_for_any,
    wait_for_close,
    bytes_written,
    unacked_bytes,
    peer_key,
    cancel_on_close,
    shutdown,
    cancel_holder,
    close,
    reset_on_close,
    is_open,
    keep_open,
    attach_to_task
}

data SlowTls { handshake: Duration }

SlowTls is Tls {
  fn connect(
    self,
    connection: net.Conn,
    name: net.Host,
    protocols: [Str],
    trust: tls.TrustStore?,
    identity: tls.Identity?,
  ) -> Tls.connect {
    if tasks.sleep(@handshake) is not :woke { return :canceled }
    Tls.connect(connection, name, protocols, trust, identity)
  }

  forward load_identity,
    identity_from_pem,
    identity_with_same_key,
    release,
    load_trust,
    any_trust,
    any_roots,
    any_name,
    plus_system_roots,
    client_versions,
    server_versions,
    optional_client_certificate,
    share_session,
    hello,
    accept,
    server_certificates,
    sign_handshake,
    peer_names,
    peer_certificate,
    peer_chain,
    agreed,
    export_keying_material,
    ending
}

fn main_by(way: Way) -> u8 {
  slow = SlowNet { way, began: Clock.now() }
  with Net = slow, Dns = slow, Tls = SlowTls { handshake: way.handshake } { main.main() }
}

// Runs one check over HTTPS, and gives `judge` its answer and how long it took.
fn check_by(way: Way, time_limit: Duration, court: PeerResponse, judge: fn(Answer, Duration)) {
  url = peer_address("court").replace("http:", "https:")
  variables: [Str] = ["COURT_URL={url}", "COURT_USER=probe", "COURT_PASSWORD=placeholder"]
  scenarios.run(() => main_by(way), autostart: false, settings: variables, () => {
    set_peer("court", court, optional: true)
    began = Clock.now()
    result = run_command("check --time-limit {time_limit.ms()}ms")
    expect result.exit_code == 0
    judge(json.decode<Answer>(result.stdout), Clock.now() - began)
  })
}

fn draw_delay(edit rng: random.Rng) -> Duration {
  match rng.below(6) {
    0 => 1h
    1 | 2 => 1s * rng.below(30)
    else => 1s * rng.below(3)
  }
}

// A filing takes five calls, with a second's wait before each of the last two.
test "wherever a court is slow, it passes if it's in time, and only fails at the time limit" (
  seed: u64,
) {
  var rng = random.new(seed)
  way = Way { dial: draw_delay(edit rng), handshake: draw_delay(edit rng) }
  (response, time_limit) = (draw_delay(edit rng), 1s * (1 + rng.below(200)))
  needed = (way.dial + way.handshake + response) * 5 + 2s
  can_pass = way.dial < 10s and way.handshake < 25s  // The runtime waits no longer for one.
  check_by(way, time_limit, :slow(response), (given, took) => {
    expect took < time_limit + 1s
    expect given.outcome is :passed or (given.outcome is :failed and took >= time_limit - 1s)
    if can_pass and needed < time_limit - 1s { expect given.outcome is :passed }
  })
}

test "whenever its name server is slow or falls silent, a probe doesn't blame a working court" (
  seed: u64,
) {
  var rng = random.new(seed)
  lookup = 10ms + if rng.below(2) == 0 { 0s } else { 1s * rng.below(12) }
  way = Way { lookup, silent_after: (lookup * rng.below(16)) / 2 + 1s * rng.below(2) }
  time_limit = 1s * (1 + rng.below(if rng.below(2) == 0 { 10 } else { 100 }))
  check_by(way, time_limit, :ok, (given, took) => {
    expect took < time_limit + lookup * 2 + 1s
    match given.outcome {
      :passed => expect way.silent_after > lookup * 4
      :failed => expect given.note == "none came in time" and took >= time_limit - 1s
      :inconclusive => expect given.note.contains("lookup")
    }
  })
}

test "a court whose address is known still fails if it refuses or never answers" {
  (dial, handshake, court): (Duration, Duration, PeerResponse) =
    each((0s, 0s, :down), (1h, 0s, :ok), (0s, 1h, :ok), (0s, 0s, :stall))
  (lookup, time_limit) = each((10ms, 1s), (10ms, 26s), (2s, 8s), (10ms, 60s), (5s, 60s), (9s, 60s))
  check_by(Way { lookup, dial, handshake }, time_limit, court, (given, took) => {
    expect given.outcome is :failed and took < time_limit + lookup + 1s
  })
}

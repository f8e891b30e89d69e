// These tests run `witness check` against a fake court.
import server/scenarios {
  Behavior, FakeResponse, PeerRequest, PeerResponse, Peers, peer_address, run_command, set_peer,
  set_peer_behavior,
}
import ./main

with scenarios

// Each receipt is ready at the third time of asking.
shared type FakeCourt { documents: List<Text> = [], polls: Int = 0 }

FakeCourt is Peers {
  fn respond(edit self, request: PeerRequest) -> FakeResponse {
    if request.route is ["POST", "sign-in"] {
      if request.text_at("user") != "probe" or request.text_at("password") != "placeholder" {
        return FakeResponse { status: 401 }
      }

      return FakeResponse { body: `{"token": "t1"}` }
    }

    if request.route is [_, "login"] { return FakeResponse { body: "<h1>Please sign in</h1>" } }

    expect not request.body.contains("placeholder")
    expect request.header("authorization") == "Bearer t1"
    if request.route is ["POST", "filings"] {
      expect not @documents.has(request.body)  // An old receipt must never pass for a new one.
      @documents.push(request.body)
      return FakeResponse { status: 201, body: `{"id": "f1"}` }
    }

    expect request.route is ["GET", "filings", "f1", "receipt"]
    @polls += 1
    if @polls % 3 != 0 { return FakeResponse { status: 202 } }
    digest = codec.hex(sha256.sha256(@documents[@documents.size - 1]))
    FakeResponse { body: json.encode(Receipt { sha256: digest }) }
  }
}

with Peers = FakeCourt {}

fn with_court(scene: fn()) {
  variables: [Str] = ["COURT_URL={peer_address("court")}", "COURT_USER=probe"]
  scenarios.run(main.main, autostart: false, settings: variables, scene)
}

fn checked(password: Str = "placeholder") -> (Outcome, Step?) {
  began = Clock.now()
  result = run_command("COURT_PASSWORD={password} check")
  expect result.exit_code == 0 and result.stderr == "" and not result.stdout.contains(password)
  expect Clock.now() - began < 61s
  found = json.decode<Answer>(result.stdout)
  (found.outcome, found.step)
}

test "a check passes once the receipt matches the document" {
  with_court(() => {
    expect checked() == (:passed, none) and checked() == (:passed, none)
    expect Peers.documents.size == 2
  })
}

table path_of(step: Step) -> Str {
  :sign_in => "/sign-in"
  :upload  => "/filings"
  :receipt => "/filings/f1"
}

test "a court that breaks at any step fails the check there" {
  step = each(Step.all)
  response: PeerResponse = each(:status(500), :status(503), :stall, :drop)
  with_court(() => {
    set_peer_behavior("court", Behavior { path: path_of(step), response })
    expect checked() == (:failed, step)
  })
}

test "so does a maintenance page" {
  step = each(Step.all)
  with_court(() => {
    set_peer_behavior("court", Behavior { path: path_of(step), body: "<h1>Back soon</h1>" })
    expect checked() == (:failed, step)
  })
}

test "so do a court that isn't listening, and a receipt that's wrong or never comes" {
  with_court(() => {
    set_peer_behavior("court", Behavior { path: path_of(:receipt), body: `{"sha256": "00"}` })
    expect checked() == (:failed, :receipt)
    set_peer_behavior("court", Behavior { path: path_of(:receipt), response: :status(202) })
    expect checked() == (:failed, :receipt)
    set_peer("court", :down)
    expect checked() == (:failed, :sign_in)
  })
}

test "a probe that's turned away, or isn't set up, doesn't blame the court" {
  with_court(() => {
    expect checked("out-of-date") == (:inconclusive, :sign_in)
    set_peer_behavior("court", Behavior { path: path_of(:upload), response: :status(429) })
    expect checked() == (:inconclusive, :upload)

    unset = run_command("check")
    expect unset.exit_code == 2 and unset.stdout == "" and unset.stderr.contains("COURT_PASSWORD")
  })
}

// If the redirect were followed, the page that it leads to would count as a failure.
test "nor does one that's refused at any step, or sent to a page for signing in" {
  (step, status) = (each(Step.all), each(302, 303, 307, 401, 403))
  headers: List<(Text, Text)> = [("location", "/login")]
  with_court(() => {
    set_peer_behavior("court", Behavior { path: path_of(step), response: :status(status), headers })
    expect checked() == (:inconclusive, step)
  })
}

test blame {
  :not_sent(:refused(:lookup_failed))              => :inconclusive
  :not_sent(:refused(:no_such_host))               => :inconclusive
  :not_sent(:refused(:unreachable))                => :inconclusive
  :not_sent(:refused(:other))                      => :inconclusive
  :not_sent(:refused(:not_listening))              => :failed
  :not_sent(:denied)                               => :inconclusive
  :not_sent(:needs_client_certificate)             => :inconclusive
  :not_sent(:timed_out)                            => :failed
  :not_sent(:peer_closed)                          => :failed
  :invalid("bad header")                           => :inconclusive
  :truncated(200, :ended_early)                    => :failed
  :truncated(401, :ended_early)                    => :inconclusive
  :too_large(200, :body)                           => :inconclusive
  :too_large(503, :body)                           => :failed
  :not_sent(:untrusted(:expired_or_not_yet_valid)) => :failed
  :not_sent(:untrusted(:chain))                    => :inconclusive
  :not_sent(:too_many)                             => :inconclusive
  :canceled(none)                                  => :inconclusive
}

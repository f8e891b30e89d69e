// The check that runs on a probe: it signs in, uploads a test document and waits for the receipt.
import client
import codec
import error
import json { Json }
import net { Dns }
import settings
import sha256
import tasks
import web { SendResult }
import ./answer { Answer }
import ./evidence { Outcome, Step }

pub type Account { site: web.Site, host: net.Host, user: Text, password: web.Auth }

pub fn Account.from_environment() -> Account {
  url = settings.url("COURT_URL") else fail error.bad_request("COURT_URL isn't set")
  user = settings.text("COURT_USER") else fail error.bad_request("COURT_USER isn't set")
  password = web.body_field_from_env("password", "COURT_PASSWORD", url)
  site = web.site(url)
  destination = net.destination(url) else fail error.bad_request("COURT_URL has no host")
  Account { site, host: destination.host, user: "{user}", password }
}

data SignIn is Json { user: Text }
data Session is Json { token: Text }
data Filing is Json { id: Text }
data Receipt is Json { sha256: Text }

// A step that doesn't pass fails with the check's answer.
pub fn check(account: Account, time_limit: Duration) -> Answer {
  // A probe that has no address for the court is never evidence against it.
  claim if result.outcome is :failed { last Dns.lookup returned :ok(_) }

  began = Clock.monotonic()
  document = "Test filing {codec.hex(Random.bytes(16))} by the outage witness. Do not docket.\n"

  // The answer says why a call failed, so the client needn't log it too.
  with Http = client.new_pool(quiet: true) {
    {
      account.look_up(:sign_in, time_limit)
      first_lookup_time = Clock.monotonic() - began
      attempt = Attempt { account, deadline: began + time_limit, first_lookup_time }
      session = attempt.sign_in()
      receipt = attempt.wait_for_receipt(session, attempt.upload(session, document))
      if receipt.sha256.lower_ascii() != codec.hex(sha256.sha256(document)) {
        fail failed(:receipt, "it's for another document")
      }

      Answer { outcome: :passed }
    } catch stopped {
      stopped
    }
  }
}

fn failed(step: Step, note: Str) -> Answer { Answer { outcome: :failed, step, note } }

// Ends the check as inconclusive unless the court's address is found in time.
fn Account.look_up(self, step: Step, time_limit: Duration) {
  why = match tasks.limit_waits(time_limit, () => Dns.lookup(@host)) {
    :ok(_) => return
    :missing => "found none"
    :refused | :timed_out => "got no answer in time"
    :too_many | :canceled | :malformed => "couldn't be made"
  }

  fail Answer { outcome: :inconclusive, step, note: "the lookup of the court's address {why}" }
}

type Attempt { account: read Account, deadline: MonotonicTime, first_lookup_time: Duration }

fn Attempt.time_left(self) -> Duration { @deadline - Clock.monotonic() }

// With no more than this left, it's too late to ask the court again.
const shortest_useful_time = 1s

fn Attempt.is_out_of_time(self) -> Bool { @time_left() <= shortest_useful_time }

fn Attempt.sign_in(self) -> Session {
  request = web.Request { method: "POST", body: :json(json.encode(SignIn { user: @account.user })) }
  read_body<Session>(:sign_in, @send(:sign_in, "/sign-in", @account.password, request))
}

fn Attempt.upload(self, session: Session, document: Str) -> Filing {
  request = web.Request { method: "POST", body: :bytes("text/plain", document) }
  read_body<Filing>(:upload, @send_signed_in(:upload, "/filings", session, request))
}

const receipt_interval = 1s

// The court responds with 202 until the receipt is ready.
fn Attempt.wait_for_receipt(self, session: Session, filing: Filing) -> Receipt {
  loop {
    response = @send_signed_in(:receipt, "/filings/{filing.id}/receipt", session, web.Request {})
    if response.status != 202 { return read_body<Receipt>(:receipt, response) }
    if @is_out_of_time() { fail failed(:receipt, "none came in time") }
    if tasks.sleep(receipt_interval) is not :woke {
      fail Answer { outcome: :inconclusive, note: "interrupted" }
    }
  }
}

fn Attempt.send_signed_in(
  self,
  step: Step,
  path: Url,
  session: Session,
  request: web.Request,
) -> web.Response {
  bearer = "Bearer {session.token}"
  @send(step, path, none, web.Request {
    ..request,
    headers: [("authorization", bearer)],
    credential_headers: web.allow_credential_headers(),
  })
}

// Ends the check unless the call succeeds.
fn Attempt.send(
  self,
  step: Step,
  path: Url,
  auth: web.Auth?,
  request: web.Request,
) -> web.Response {
  sent = @send_with_retries(step, path, auth, request)
  if sent is :response(response) and response.ok() { return response }

  fail Answer { outcome: blame(sent), step, note: sent.describe() }
}

// The client may give up on a connection before the time limit. Nothing has been sent by then, so
// it's safe to try again.
fn Attempt.send_with_retries(
  self,
  step: Step,
  path: Url,
  auth: web.Auth?,
  request: web.Request,
) -> SendResult {
  time_for_call = @time_left()
  loop {
    sent = @client(auth).send(path, request)
    if sent is not :not_sent(:timed_out) { return sent }

    @rule_out_name_server(step, time_for_call)
    if @is_out_of_time() { return sent }
  }
}

// The client allows a TLS handshake no more than this, whatever it's asked for.
const longest_handshake = 25s

fn Attempt.client(self, auth: web.Auth?) -> web.Client {
  // A working court may close an idle connection just as it's reused, and the call would be lost.
  network = web.Network { reuse: :never, connect_timeout: longest_handshake }
  web.Client { site: @account.site, auth, network, timeout: @time_left() }
}

// When a call times out unsent, the client doesn't say whether it was waiting for the court or for
// a lookup of its own. So this looks the court up again, past the time limit if need be, and ends
// the check as inconclusive unless that's answered.
fn Attempt.rule_out_name_server(self, step: Step, time_for_call: Duration) {
  harmless = longest_harmless_lookup(@first_lookup_time, time_for_call)
  @account.look_up(step, max(@time_left(), harmless))
}

// A name server isn't the cause of a timeout if it answers promptly. Nor is a slower one, if it
// keeps to about its usual pace, and that would have left the court half of the call's time.
fn longest_harmless_lookup(first_lookup_time: Duration, time_for_call: Duration) -> Duration {
  promptly = 500ms
  at_usual_pace = first_lookup_time * 2
  leaving_court_half = time_for_call / 2
  max(promptly, min(at_usual_pace, leaving_court_half))
}

// A maintenance page often comes with a 200.
fn read_body<T: Json + Owned>(step: Step, response: web.Response) -> T {
  json.decode<T>(response.body) catch _ { fail failed(step, "the response can't be understood") }
}

// The court got the request, or else nobody could have filed. An end that accepts the connection
// and then turns the probe away may be serving everyone else.
spec fn put_court_to_test(sent: SendResult) -> Bool {
  match sent {
    :response(_) | :truncated(_, _) | :too_large(_, _) | :lost(_) | :timed_out => true
    :not_sent(why) =>
      why is :refused(:not_listening) | :untrusted(:expired_or_not_yet_valid) | :timed_out
    :invalid(_) | :canceled(_) => false
  }
}

// Decides whether a call that didn't succeed counts against the court. A refusal such as a 401 or a
// 429 doesn't, since all the probes would agree on it if their own password had expired. Nor does a
// name that can't be looked up or has no route, which is how a probe sees the loss of its network.
// Nor does a handshake that the court ends, which is how it sees the lack of a cipher.
fn blame(sent: SendResult) -> Outcome {
  claim if result is not :inconclusive { put_court_to_test(sent) }
  claim if sent.status() is some(status) and 300 <= status < 500 { result is :inconclusive }
  claim if sent is :response(response) and response.status >= 500 { result is :failed }
  claim if sent is :timed_out | :lost(_) { result is :failed }
  claim if sent is :not_sent(_) and put_court_to_test(sent) { result is :failed }

  is_outage = match sent {
    :response(response) => response.status >= 500
    :truncated(status, _) => not (300 <= status < 500)
    :too_large(status, _) => status >= 500
    :lost(_) | :timed_out => true
    :not_sent(:refused(:not_listening) | :timed_out) => true
    :not_sent(:untrusted(problem)) => problem is :expired_or_not_yet_valid
    :not_sent(_) | :invalid(_) | :canceled(_) => false
  }

  if is_outage { :failed } else { :inconclusive }
}

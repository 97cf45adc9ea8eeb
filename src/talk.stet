// Handles one connection. A write gets its reply only once it's safely on disk.
import error
import json { Json }
import net
import server/listener
import server/rules
import server/saved_state
import ./access { Caller, Tokens }
import ./corrections
import ./gateways { Batch }
import ./ids { Id }
import ./protocol { GatewayVerb, Request, StaffVerb, error_reply, ok_reply }
import ./quiet_hours { QuietHours }
import ./rejection { Rejection }
import ./reports
import ./staff
import ./state { State, database }

const max_line_size = 64 << 10

pub const options: listener.Options = listener.Options {
  idle_timeout: 5m,
  request_read_timeout: 30s,
  shutdown_timeout: 4s,
  files_per_connection: 0,
  memory_per_connection: 4 * max_line_size,
}

data LoginRequest is Json { token: Text }

pub fn handle_connection(edit connection: listener.Connection, tokens: Tokens, quiet: QuietHours) {
  // A notice's status and the call list are shown only by the staff's commands.
  claim never uses reports.status except [respond_to_staff]
  claim never uses reports.calls except [respond_to_staff]
  claim never uses respond_to_staff except [respond]
  claim before respond(_, _, hours) { hours == quiet }

  var caller = Caller.stranger
  loop {
    connection.mark_idle()  // A shutdown doesn't wait for a connection that is between requests.
    line = connection.read_line(max_line_size)
    reply = {
      request = protocol.parse(line)
      if request.verb is :login {
        caller = tokens.identify(connection.socket, request.arguments<LoginRequest>().token)
        "OK"
      } else {
        respond(caller, request, quiet)
      }
    } catch e {
      match e {
        Rejection(rejection) => {
          refusal = error_reply(rejection.code.name, rejection.message)

          // The client may be guessing or speaking another protocol, so its later lines mustn't
          // run. Nor may a stranger keep a place that a gateway needs.
          if caller is :stranger or rejection.code is :unknown | :denied {
            return connection.send("{refusal}\n")
          }

          refusal
        }
        error.Error(failure) => store_failure_reply(failure)
      }
    }

    connection.send("{reply}\n")
    connection.flush()  // Released parts mustn't wait behind the client's next requests.
  }
}

fn respond(caller: Caller, request: Request, quiet: QuietHours) -> Text {
  // Only staff reach the staff's commands, and a gateway acts only under its own name. Checking a
  // token is only tested, as is that each command is given the real time.
  claim before respond_to_staff(_, _) { caller is :staff }
  claim before respond_to_gateway(id, _, _, hours) { caller == :gateway(id) and hours == quiet }

  match (caller, request.verb) {
    (:staff, :staff(verb)) => respond_to_staff(verb, request)
    (:gateway(id), :gateway(verb)) => respond_to_gateway(id, verb, request, quiet)
    (:stranger, _) => fail Rejection(:denied, "log in first")
    else => fail Rejection(:denied, "your token doesn't allow that command")
  }
}

fn respond_to_staff(verb: StaffVerb, request: Request) -> Text {
  claim if succeeds and verb is not :calls | :status { saved_state.Database.change returned _ }

  match verb {
    :gateway => loop {
      // allow(mass-assignment): staff are meant to set every limit
      is_saved = change((state, now) => staff.save_gateway(edit state, request.arguments(), now))
      if is_saved { return "OK" }
    }
    :template => confirm((state, _) => staff.save_template(edit state, request.arguments()))
    // allow(mass-assignment): staff are meant to word each detail in both languages
    :household =>
      confirm((state, now) => staff.save_household(edit state, request.arguments(), now))
    // allow(mass-assignment): as for a household
    :notice => confirm((state, now) => staff.add_notice(edit state, request.arguments(), now))
    // allow(mass-assignment): as for a household
    :move => confirm((state, now) => corrections.move(edit state, request.arguments(), now))
    // allow(mass-assignment): as for a household
    :calloff => confirm((state, now) => corrections.call_off(edit state, request.arguments(), now))
    :retry => confirm((state, now) => staff.retry_notice(edit state, request.arguments(), now))
    :called => confirm((state, _) => staff.close_notice(edit state, request.arguments(), :called))
    :cancel => confirm((state, _) => staff.close_notice(edit state, request.arguments(), :canceled))
    :calls => ok_reply(reports.calls(database.state(), request.arguments(), Clock.now()))
    :status => ok_reply(
      reports.status(database.state(), request.arguments<staff.NoticeId>().notice, Clock.now())
    )
  }
}

fn respond_to_gateway(id: Id, verb: GatewayVerb, request: Request, quiet: QuietHours) -> Text {
  claim if succeeds { saved_state.Database.change returned _ }
  claim before gateways.collect(_, gateway, _, hours, _) { gateway == id and hours == quiet }
  claim before gateways.record_receipt(_, gateway, _, _) { gateway == id }

  // Parts leave only by `hand_over`, and only once their try is saved.
  claim never uses ok_reply except [hand_over]
  claim before hand_over(_, hours) { saved_state.Database.change returned _ and hours == quiet }

  match verb {
    :collect => {
      batches =
        change((state, now) => gateways.collect(edit state, id, request.arguments(), quiet, now))
      hand_over(batches, quiet)
    }
    :receipt =>
      confirm((state, now) => gateways.record_receipt(edit state, id, request.arguments(), now))
  }
}

fn hand_over(batches: [Batch], quiet: QuietHours) -> Text {
  // By the clock as it is now, it isn't quiet, and each batch is due with up to ten minutes left.
  claim before ok_reply<List<Batch>>(sent) {
    last Clock.now returned now
      and (sent.is_empty() or not quiet.include(now))
      and every batch in sent {
        batch.not_before <= now < batch.send_before <= now + 10m and batch.is_one_of(batches, now)
      }
  }

  ok_reply(gateways.still_in_time(batches, quiet, Clock.now()))
}

fn confirm(apply: pure fn(edit State, Moment) fails Rejection uses nothing) -> Text {
  claim if succeeds { saved_state.Database.change returned _ }

  change(apply)
  "OK"
}

// Runs `apply` on a draft of the State, with the time, and waits until its edits are on disk.
fn change<T: Copy + Owned>(
  apply: pure fn(edit State, Moment) -> T fails Rejection uses nothing,
) -> T {
  database.change(rules.no_caller(), (state, tx) => apply(edit state, tx.now))
}

fn store_failure_reply(failure: error.Error) -> Text {
  Log.line("can't save a change: {failure}")
  if failure.was_rejected() {
    return error_reply("bad", "this change can't be saved, and sending it again won't help")
  }

  error_reply(
    "down",
    if failure.had_no_effect() { "nothing was saved" } else { "it may have been saved" },
  )
}

pub fn send_goodbye(socket: net.Conn, reason: listener.EndReason) {
  reply = match reason {
    :full => error_reply("down", "the server is full")
    :too_long => error_reply("bad", "a line may have at most {max_line_size} bytes")
    :draining | :idle | :stopped(_) | :closed | :aborted => return
  }

  _ = Net.write(socket, "{reply}\n")
}

#!/bin/sh
# Copies README.md's examples into a new project, as a user would. Runs each as it stands, and then
# runs their loops on other mail.
#
# To be tested, an example has to look like this:
# - It's a whole program, in a block marked `stet`, and the only one under its `##` heading. That
#   heading gives it its name, as "Using it" gives using_it.
# - What it prints is listed in `output_of` below. A comment beside a print shows what that prints.
#
# If a statement of its main is a loop, the first such is copied into tests, along with the
# statements before it. Then these have to hold too:
# - Those statements make a PostOffice<Text> called `office`, with one channel. The handle
#   `compositor` sends to the end that the loop reads.
# - Each of their sends takes one line, so that the tests can leave it out.
# - The loop prints each message's body, and "the compositor has gone" for the notice.
# - Braces come in pairs, even in strings and comments, since counting them finds the loop's end.
set -eu

. test/support/user_project.sh

mkdir examples
attempt awk -f "$package/test/support/cut_examples.awk" "$package/README.md" ||
  fail "couldn't cut out the examples"

# The lines that an example prints, joined by commas, as they are in the comment on a loop's print.
output_of() {
  case $1 in
    using_it) echo "closed 1, the peer was told" ;;
    updates) echo "at 2, click, at 3" ;;
    programs) echo "redraw, closed 1, the compositor was told" ;;
    running_several_offices) echo "the handle belongs to another office, 2 still open" ;;
    *) echo "something that this script has yet to be told" ;;
  esac
}

for example in examples/*.stet; do
  name=$(basename "$example" .stet)
  attempt stet run "$example" || fail "the example $name failed"
  printed=$(awk '{ printf "%s%s", (NR > 1 ? ", " : ""), $0 }' "$log")
  [ "$printed" = "$(output_of "$name")" ] || fail "the example $name printed something else"

  # The commas at both ends make a comment match whole lines of the output, and not part of one.
  sed -n 's|.*Console\.print(.* // ||p' "$example" | while read -r shown; do
    case ", $printed, " in
      *", $shown, "*) ;;
      *) fail "the example $name didn't print \"$shown\"" ;;
    esac
  done
done

cat >src/main.tests <<END
import local/lostmail { Handle, PostOffice }

const notice = "the compositor has gone"

// The parameter of Console.print is called t.
fn printed() -> List<Text> { Console.print.calls.map(call => call.args.t) }

test "the loop under Updates shows the notice, and releases the endpoint that came before it" {
$(cat examples/updates.setup)
  (b1, b2) = office.open_channel()
  office.send_update(compositor, "at 1", [b2])
  office.release(b2)
  office.release(compositor)
$(cat examples/updates.loop)
  expect printed() == ["at 1", notice]
  expect office.receive(b1) == :partner_closed
  expect office.receive(b1) == :empty
}

test "the loop under Programs shows the notice" {
$(cat examples/programs.setup)
  office.release(compositor)
$(cat examples/programs.loop)
  expect printed() == [notice]
  expect office.ready_programs().is_empty()
}

data Letter { is_update: Bool, endpoint_count: Int where 0 <= it <= 3 }

// Sends the letters, and hands over new endpoints in them. Returns the bodies that should arrive,
// and those endpoints' peers.
fn post(edit office: PostOffice<Text>, from: Handle, mail: [Letter]) -> (List<Text>, List<Handle>) {
  var bodies = List<Text>(), peers = List<Handle>()
  for at, letter in mail {
    channels = List.filled_by(letter.endpoint_count, _ => office.open_channel())
    enclosed = channels.map(channel => channel.1)
    if not letter.is_update {
      office.send(from, "{at}", enclosed)
    } else if office.send_update(from, "{at}", enclosed) {
      _ = bodies.pop()
    }

    bodies.push("{at}")
    for handle in enclosed { office.release(handle) }
    peers.extend(channels.map(channel => channel.0))
  }

  (bodies, peers)
}
END

# This goes for every example that has a loop, including any that's added later.
for loop in examples/*.loop; do
  name=$(basename "$loop" .loop)

  # The loop goes inside another here, and Stet needs a block's indentation to match its braces.
  indented_loop=$(sed 's/^./  &/' "$loop")
  cat >>src/main.tests <<END

test "the loop in $name shows all that arrives, and keeps no handle that it has no use for" (
  mail: List<Letter>,
  is_closed: Bool,
) {
$(cat "examples/$name.setup")
  var (expected, peers) = post(edit office, compositor, mail)
  if is_closed {
    office.release(compositor)
    expected.push(notice)
  }

  // A loop may leave some of the mail for its next run.
  for _ in 0..=expected.size {
$indented_loop
    if printed().size >= expected.size { break }
  }

  expect printed() == expected
  expect office.ready_programs().is_empty()
  for peer in peers {
    expect office.receive(peer) == :partner_closed
    office.release(peer)
  }

  // After the notice, the loop's own handle is of no use either.
  expect office.open_count == if is_closed { 0 } else { 2 }
}
END
done

attempt stet test --thorough src/main.tests || fail "a loop went wrong"

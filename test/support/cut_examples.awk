# Cuts README.md's examples into files in examples/, for test/readme.sh, which says what an example
# has to look like. The one under "## Using it" would become:
#
#   using_it.stet   the whole example
#   using_it.setup  the statements of main before its loop, apart from the sends
#   using_it.loop   the loop, if it has one

function save(extension) {
  print > ("examples/" name extension)
}

function count(pattern, text) {
  return gsub(pattern, "", text)
}

function refuse(reason) {
  print "README.md:" NR ": " reason
  exit 1
}

/^## / {
  section = tolower(substr($0, length("## ") + 1))
  gsub(/[^a-z]/, "_", section)
}

/^```stet/ {
  if (section in has_example) refuse("this section already has an example")
  has_example[section] = 1
  name = section
  stage = "before main"
  next
}

/^```/ { name = "" }
name == "" { next }

# Every line from here on is in an example. `depth` is how many braces are open before it, so a
# statement of main begins at depth 1.
{
  save(".stet")

  starts_loop = depth == 1 && ($1 == "for" || $1 == "loop" || $1 == "while")
  if (starts_loop && stage == "setup") stage = "loop"
  depth += count("[{]", $0) - count("[}]", $0)

  if (stage == "before main") {
    if (/^fn main\(/) stage = "setup"
  } else if (stage == "setup") {
    # The tests send mail of their own. The prefix covers send_update too.
    if (depth > 0 && $1 !~ /^office\.send/) save(".setup")
  } else if (stage == "loop") {
    save(".loop")
    if (depth == 1) stage = "done"
  }
}

// The games that the tests of several commands use.

pub const hello = `memory 40  text "Hello, "  ask  join  show  halt`

const cellar_bytes: [u8] = embed "../../demo/cellar.tasm"

// This is the demo.
pub fn cellar() -> Text { cellar_bytes.utf8_lossy() }

// Its calls never come back.
pub const cliff = """
  memory 200
    call main 0
  die:
    text "You died, "  roll 1  join  show  halt
  main:
    text "Jump?"  show
    ask  text "yes"  equal  jump_unless safe
    text "Your name?"  show
    ask  call die 1
  safe:
    text "You walk home."  show
    call quit 0
    text "Never shown."  show
  quit:
    halt
  """

// It has every kind of fragment.
pub const door = """
  memory 600
  ; Variables: 0 the thing, 1 the knocks, 2 the password.
    text "lamp"  store 0
    text "plugh"  store 2
    text "It is dark."  call say 1  drop
  turn:
    text "You see the "  call color 0  join  load 0  join  text "."  join  call say 1  drop
    load 1  number 1  add  store 1
    text "You knock "  load 1  join  text " time"  join
    load 1  number 1  equal  jump_unless many  text ""  jump counted
  many:
    text "s"
  counted:
    join  text "."  join  show
    text "Say "  load 2  join  text "."  join  show
    text "The door, at knock "  load 1  join
    ask  load 2  equal  jump_unless shut
    text ", opens."  join  show
    text "diary"  text "Knocks: "  load 1  join  write_file
    text "diary"  read_file  show
    halt
  shut:
    text ", stays shut."  join  show
    text "key"  dup  store 0  text " found!"  join  show
    call color 0  load 0  join  show
    jump turn
  say:
    show  number 0  ret
  color:
    text "red "  ret
  """

// "key" is both a thing and a password, and a message has braces of its own.
pub const key = """
  memory 80
  ; Variables: 0 the thing, 1 the password.
    text "key"  store 0
    text "key"  store 1
  again:
    text "\{"  load 0  join  text "} for "  join  ask  join  show
    text "Say "  load 1  join  show
    ask  load 1  equal  jump_unless again
    halt
  """

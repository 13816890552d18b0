; A tiny adventure. Its commands are take, open, save and quit.
; Variables: 0 the player's name, 1 the command, 2 the coins, 3 the turns.
memory 512

  text "What is your name?"  show
  ask  store 0
  text "You are in "  load 0  join  text "'s cellar."  join  show

turn:
  text "Type take, open, save or quit."  show
  ask  store 1

  load 1  text "take"  equal  jump_unless not_take
  load 2  number 3  add  store 2
  text "On turn "  call tick 0  join  text ", "  join  load 0  join
  text " has "  join  load 2  join  text " gold coins."  join  show
  jump turn

not_take:
  load 1  text "open"  equal  jump_unless not_open
  text "The "  text "oak door"  join  text " is locked from the other side."  join  show
  text "The "  text "iron hatch"  join  text " is locked from the other side."  join  show
  jump turn

not_open:
  ; One word is both the command and part of the reply, and another names the file.
  text "save"  dup  load 1  equal  jump_unless not_save
  text "d your "  join  text "game"  dup  load 2  write_file  join  text "."  join  show
  jump turn

not_save:
  drop
  load 1  text "quit"  equal  jump_unless unknown
  ; The ending of "turn" is chosen by a branch, so each ending is a fragment.
  load 3  text " turn"  join
  load 3  number 1  equal  jump_unless many  text ""  jump counted
many:
  text "s"
counted:
  join  show
  halt

unknown:
  text "I don't know \""  load 1  join  text "\", "  join  load 0  join  text "."  join  show
  jump turn

tick:
  load 3  number 1  add  dup  store 3  ret

# Write each translation after msgstr, or leave it empty to keep the original.
# Use each blank, such as {1}, exactly once and in any order. Write a brace twice.
# Write {} for a translation that has no words at all.
# These stay as they are wherever they're compared or name a file:
#   "take"
#   "open"
#   "save"
#   "game"
#   "quit"
msgid ""
msgstr "Content-Type: text/plain; charset=UTF-8\n"

msgctxt "0004"
msgid "What is your name?"
msgstr "¿Cómo te llamas?"

#. {1} is variable 0
msgctxt "0014"
msgid "You are in {1}'s cellar."
msgstr "Estás en el sótano de {1}."

msgctxt "0019"
msgid "Type take, open, save or quit."
msgstr "Escribe take (coger), open (abrir), save (guardar) o quit (salir)."

#. {1} is the result of the routine at 00d7
#. {2} is variable 0
#. {3} is variable 2
msgctxt "004c"
msgid "On turn {1}, {2} has {3} gold coins."
msgstr "{2} tiene {3} monedas de oro en el turno {1}."

msgctxt "0066"
msgid "The oak door is locked from the other side."
msgstr "La puerta de roble está cerrada con llave por el otro lado."

msgctxt "0075"
msgid "The iron hatch is locked from the other side."
msgstr "La trampilla de hierro está cerrada con llave por el otro lado."

msgctxt "0095"
msgid "saved your game."
msgstr "Partida guardada."

#. A fragment for 00bd
msgctxt "00b2"
msgid ""
msgstr "turno"

#. A fragment for 00bd
msgctxt "00b8"
msgid "s"
msgstr "turnos"

#. {1} is variable 3
#. {2} is one of several values
msgctxt "00bd"
msgid "{1} turn{2}"
msgstr "{1} {2}"

#. {1} is variable 1
#. {2} is variable 0
msgctxt "00d3"
msgid "I don't know \"{1}\", {2}."
msgstr "{2}, no entiendo «{1}»."

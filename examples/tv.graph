# A small television's startup objects.

writable screen             # what's showing
  ptr main_menu
  ptr main_menu+16          # the row that's selected
  null                      # no dialog is open

readonly main_menu
  ptr title.main
  u32 2                     # rows
  ptr picture_menu
  ptr sound_menu

readonly picture_menu
  ptr title.picture
  ptr main_menu             # back
  ptr settings

readonly sound_menu
  ptr title.sound
  ptr main_menu             # back
  ptr settings+1

writable settings
  u8 50 20                  # brightness, volume

readonly title.main
  text "Settings"
readonly title.picture
  text "Picture"
readonly title.sound
  text "Sound"

readonly font align 64
  hex 183c66667e666600 7c66667c66667c00
  zeros 10000

writable guide              # its listings are filled in later
  zeros 9000
  ptr channels

readonly channels
  u16 101
  ptr channel.news
  u16 102
  ptr channel.sport

readonly channel.news
  text "News"
readonly channel.sport
  text "Sport"

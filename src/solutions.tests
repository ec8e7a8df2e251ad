// Ways to pass each lesson, in the commands of student.tests.
pub const all: List<(Text, Text)> = [
  ("move", "mv report.txt archive/report.txt"),
  ("move", "ln report.txt archive/report.txt; rm report.txt"),
  ("move", "mv-out report.txt; mv-in archive/report.txt"),
  ("move", "rm archive; mkdir x; mv report.txt x/report.txt; mv x archive"),
  ("move", "cp report.txt archive/report.txt; mv report.txt archive/report.txt"),
  ("rename", "mv 'New Folder' holiday"),
  ("copy", "mkdir backup; cp thesis.txt backup/thesis.txt"),
  ("copy", "mkdir backup; mv thesis.txt backup/thesis.txt; cp backup/thesis.txt thesis.txt"),
  ("tidy", "cp cache/results.csv results.csv; rm cache; rm -f"),
  ("swap", "mv cats.txt t; mv dogs.txt cats.txt; mv t dogs.txt"),
  ("swap", "mv cats.txt t~; mv dogs.txt cats.txt; mv t~ dogs.txt"),
  ("swap", "mv-out cats.txt; mv dogs.txt cats.txt; mv-in dogs.txt"),
  ("swap", "ln cats.txt t; mv dogs.txt cats.txt; mv t dogs.txt"),
  ("swap", "mv cats.txt t; mv t u; mv dogs.txt cats.txt; ln u dogs.txt; rm u"),
  ("swap", "exchange cats.txt dogs.txt"),
  ("modes", "chmod 0 diary.txt; chmod 755 greet.sh; chmod 600 diary.txt"),
  ("hard-link", "ln song.txt favorites/song.txt"),
  ("hard-link", "mv song.txt favorites/song.txt; ln favorites/song.txt song.txt"),
  ("symlink", "ln -s ../releases/v2.txt x; mv x site/current.txt"),
  (
    "symlink",
    "exchange releases site; exchange releases site; ln -s ../releases/v2.txt site/current.txt",
  ),
  ("edit", "write window.txt open"),
  ("edit", "sed door.txt open; rm window.txt; ln door.txt window.txt"),
  ("replace", "mv update.conf server.conf"),
  ("replace", "cp update.conf x; mv x server.conf; rm update.conf"),
  (
    "replace",
    "ln server.conf x; sed server.conf; cp update.conf x; mv x server.conf; rm update.conf",
  ),
  ("replace", "exchange server.conf update.conf; rm update.conf"),
  ("replace", "exchange update.conf server.conf; rm update.conf"),
]

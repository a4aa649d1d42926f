# Prints the events of a made-up funicular that makes 200 trips a day:
#   awk -v days=365 -f test/funicular.awk

function say(words,  lines) {
  if (!(words in as_lines)) { lines = words; gsub(/ /, "\n", lines); as_lines[words] = lines }
  print as_lines[words]
}

function below(n) { seed = (seed * 16807) % 2147483647; return seed % n }

BEGIN {
  seed = 1
  for (day = 0; day < days; day++) {
    say("power-on self-test")
    for (trip = 0; trip < 200; trip++) {
      say("door-open")
      for (groups = 2 + below(3); groups > 0; groups--) say("turnstile")
      say("bell door-close")
      if (below(10) == 0) say("door-blocked door-open bell door-close")
      say("door-lock bell bell brake-release " (trip % 2 ? "motor-down" : "motor-up"))
      say("speed-1 speed-2 speed-3 passing-loop bell")
      if (below(30) == 0) say("fault-" below(20))
      say("speed-2 speed-1 motor-off brake-apply park-brake door-unlock")
    }
    say("power-off")
  }
}

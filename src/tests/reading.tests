// What TRANSCRIPT, STATUS and WORDS show.
import ./fake_server { server_with }
import ./setups { ann_names_karl, bo_disagrees, server_with_two_tasks, transcribed }

test "a transcript runs from start to end, with credit, marks, gaps and private passages" {
  var server = server_with("200000 pauses=55000,60000 private=130000-140000,135000-150000")
  server.work(
    "bo",
    "transcribe 0-60000",
    "0-60000 500:We 55100:saw 56000:the 56500:tall 57000:ship",
  )
  server.work(
    "ann",
    "transcribe 55000-130000",
    "55000-100000 55200:saw 56100:the 56400:small 57100:sheep 61000:leave.",
  )
  expect server.transcript() == """
    OK 8 unfinished
    0-55000 text bo We
    55000-55400 text ann,bo saw
    55400-58101 doubt ann,bo the \{ann: small sheep} \{bo: tall ship}
    58101-60000 text ann,bo
    60000-100000 text ann leave.
    100000-130000 gap
    130000-150000 private
    150000-200000 gap
    """
  expect server.ask("ida", "STATUS rosa") == "OK 1\nrosa unfinished covered=100000/180000 doubts=1"
}

test "one person's long run of work is broken at pauses" {
  var server = server_with("100000 pauses=45000 private=none")
  server.work("ann", "transcribe 0-45000", "0-45000 0:one")
  server.work("ann", "transcribe 42000-100000", "42000-100000 45000:two")
  expect server.transcript() == "OK 2 finished\n0-45000 text ann one\n45000-100000 text ann two"
}

test "one person's two readings are shown as one" {
  var server = server_with("110000 pauses=55000,58000 private=none")
  server.work("ann", "transcribe 0-58000", "0-58000 56000:big 56400:ship")
  server.work("ann", "transcribe 55000-110000", "55000-110000 56100:pig 56500:sheep")
  expect server.transcript() == """
    OK 3 unfinished
    0-55000 text ann
    55000-57501 doubt ann \{ann: big pig ship sheep}
    57501-110000 text ann
    """
}

test "an interview that's all private is finished at once" {
  var server = server_with("5000 pauses=none private=0-5000")
  expect server.ask("ida", "ADD abe 1 pauses=none private=none") == "OK"
  expect server.ask("ann", "TAKE rosa") == "OK none"
  expect server.transcript() == "OK 1 finished\n0-5000 private"
  expect server.ask("ida", "STATUS")
    == "OK 2\nabe unfinished covered=0/1 doubts=0\nrosa finished covered=0/0 doubts=0"
  expect server.ask("ida", "{each("STATUS", "TRANSCRIPT")} nobody") == "ERR missing"
}

test "an archivist can see the time and the mark of each word in a span" {
  var server = transcribed(:pauses_and_private_end, ann_names_karl, bo_disagrees)
  for (span, reply) in [
    ("20000-21001", "OK 20000:met 20400:Karl 21000:there"),
    ("20001-21000", "OK 20400:Karl"),
    ("55000-60000", "OK 56400:\{ann:ship} 56500:\{bo:sheep} 58200:leave."),
    ("110000-130000", "OK"),
  ] {
    expect server.ask("ida", "WORDS rosa {span}") == reply
  }
}

test "the words of a span of several minutes make one line" {
  var server = server_with("130000 pauses=none private=0-50000")
  server.work("ann", "transcribe 50000-130000", "50000-130000 59999:a 60000:c 60000:b 129999:d")
  expect server.ask("ida", "WORDS rosa 0-130000") == "OK 59999:a 60000:c 60000:b 129999:d"
  expect server.ask("ida", "WORDS rosa 59999-60000") == "OK 59999:a"
  expect server.ask("ida", "WORDS rosa 60000-120000") == "OK 60000:c 60000:b"
}

test "a request about a span needs an interview that has all of it" {
  var server = server_with_two_tasks(:pauses_and_private_end)
  command = each("WORDS", "RESTRICT", "PERMIT", "REOPEN")
  for (arguments, reply) in [
    ("sam 0-1000", "ERR missing"),
    ("rosa 0-130001", "ERR outside"),
    ("rosa 0-86400001", "ERR outside"),
    ("rosa 5-5", "ERR bad"),
    ("rosa 86400001-86400001", "ERR bad"),
    ("rosa 6-5", "ERR bad"),
    ("rosa 5", "ERR bad"),
    ("rosa", "ERR args"),
  ] {
    expect server.ask("ida", "{command} {arguments}") == reply
  }
}

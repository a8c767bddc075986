fn statements_in(text: Str) -> List<Text> {
  var found = List<Text>()
  each_statement(text, statement => found.push("{statement.line}: {statement.text}"))
  found
}

test "a schedule is VEX if its first word is VEX_rev" {
  expect is_vex(
    each("", "\u{feff}") + each("", " \r\n\n\t") + each("VEX_rev = 1.5;", "VEX_rev=2.0;", "VEX_rev")
  )
}

test "a schedule that begins with anything but the word VEX_rev isn't VEX" {
  expect not is_vex(
    each("", "vex_rev = 1.5;", "* note\nVEX_rev = 1.5;", "VEX_revision,source", "VEX_rev,source")
  )
}

test "statements may share or span lines, and each has the line where it begins" {
  text = """
    VEX_rev = 1.5;
      $SCHED ; a = 1; b * c; d
    * e;

      = 2
    ;  * f

    g;h;
    """
  expect statements_in(text.replace("\n", each("\n", "\r\n")))
    == ["2: a = 1", "2: b   = 2", "8: g", "8: h"]
}

test "only the $SCHED block is read" {
  other =
    each("$SCHEDULING_PARAMS;", " \t$SCHED_OLD;", "$SKED", "$") + "\n* $SCHED;\n12\" = =\r; x\n"
  expect statements_in("{other}$SCHED;\na;\n* $FREQ;\nb = $c;\n{other}") == ["5: a", "7: b = $c"]
}

test "a scan outside the $SCHED block is refused at its line, however it's spaced" {
  space = each(" ", "\t ", "\u{a0}")
  scan = each("", ";", "a = 1;", "$SHED;") + each("scan 2;", " scan 2 ; b * c").replace(" ", space)
  expect statements_in("$FREQ;\n{scan}\n$SCHED;\na;") fails Mistake { line: 2, .. }
  expect statements_in("$SCHED;\na;\n$FREQ;\n{scan}\n{scan}") fails Mistake { line: 4, .. }
}

test "text outside the $SCHED block that only mentions a scan is ignored" {
  text = each(
    "* scan 2;",
    "a; * dropped; scan 2;",
    "scan 2 * ;",
    "scan 2",
    "scan;",
    "scan the sky;",
    "a scan test;",
    "note = scan 2;",
    "scan =2;",
    "scans 2;",
    "Scan 2;",
    "endscan;",
  )
  expect statements_in("{text}\n$SCHED;\na;\n$EXPER;\n{text}") == ["3: a"]
}

test "a missing or second $SCHED block is refused" {
  expect statements_in("VEX_rev = 1.5; $SCHED;\na;") fails Mistake {
    line: 1,
    message: "the schedule has no $SCHED block",
  }

  expect statements_in(
    "$SCHED;\n$FREQ;\n{each("$SCHED;", " $SCHED", "$SCHED* again")}"
  ) fails Mistake { line: 3, message: "there's already a $SCHED block" }
}

test "an unfinished statement is refused, even the heading" {
  expect statements_in("$SCHED;\na;\nb\nc{each("", " * ;", "\n$FREQ;")}") fails Mistake {
    line: 3,
    message: "the statement has no ';' at its end",
  }

  expect statements_in("\n$SCHED\nscan a;") fails Mistake {
    line: 2,
    message: "expected ';' after $SCHED",
  }
}

test "an odd line break hides no statement in a comment" {
  expect statements_in("$SCHED;\n* note{each("\r", "\u{c}", "\u{2028}")}a;") fails Mistake {
    line: 2,
    ..,
  }
}

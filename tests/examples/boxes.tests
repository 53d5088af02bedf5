import commenting { Syntax }
import ../helpers { batch, c, commented, commented_text, hash, html, python, uncommented }

test "a box is drawn with block delimiters if there are any" {
  expect commented(c(), "  one\n\n    t‹wo */›\n", :boxed) == """
      one

    ‹    /***********
         * two *\\/ *
         ***********/›

    """

  expect commented(c(), "  one\n\n    two", :boxed) == """
    ‹  /*********
       * one   *
       *       *
       *   two *
       *********/›
    """

  expect commented(html(), "a title", :boxed) == """
    ‹<!--********
     * a title *
     ********-->›
    """
}

test "a box is drawn with the line marker if there are no blocks" {
  expect commented(python(), "one‹›", :boxed) == "‹#######\n# one #\n#######›"
  expect commented(batch(), "one", :boxed) == "‹REM******\nREM one *\nREM******›"
}

test "a box's edge lines up after tabs and wide characters" {
  expect commented(python(), "a\tb\n日本\ne\u{301}", :boxed)
    == "‹########\n# a\tb  #\n# 日本 #\n# e\u{301}    #\n########›"
}

test "a tab in a box is as wide as the syntax says" {
  expect commented_text(Syntax.new(["#"], tab_width: 8), "a\tb\nc", :boxed)
    == "###########\n# a\tb #\n# c       #\n###########"
  expect commented_text(hash(), "a\tb\nc", :boxed) == "#######\n# a\tb #\n# c   #\n#######"
}

test "a box keeps trailing space and line endings" {
  expect commented(python(), "a \r\n\t\nb", :boxed)
    == "‹#####\r\n# a # \r\n#   #\t\n# b #\r\n#####›"
}

test "a box of line comments is uncommented whole if both borders are selected" {
  expect uncommented(c(), "// a\n//------\n// b\n//------\n// c |\n//------") == "‹a\nb\nc |›"
  expect uncommented(python(), "#####\n‹# a›\n#####") == "#####\n‹a›\n#####"
  expect uncommented(python(), "#----\n# a") == "‹----\n a›"
}

test "a box that has a block on each line is uncommented whole if both borders are selected" {
  expect uncommented(c(), "/*********/\n/* one   */\n/*   two */\n/*********/") == "‹one\n  two›"
  expect uncommented(c(), "/*****/\n‹/* a */›\n/*****/") == "/*****/\n‹a›\n/*****/"
  expect uncommented(c(), "/* --- */\n/* a */\n/* --- */") == "‹---\na\n---›"
}

test "text that looks like a border isn't lost" {
  expect commented(python(), "-----\na\n-----") == "‹# -----\n# a\n# -----›"
  expect commented(python(), "#####\n# a #\n#####", each(:line, :boxed)) succeeds
  expect commented(c(), "*****\n * a *\n*****", each(:block, :boxed)) succeeds
}

test "lines between borders keep their indentation in step" {
  expect uncommented(python(), "#-----\n#if a:\n#    b\n#-----") == "‹-----\nif a:\n    b\n-----›"
  expect uncommented(python(), "#if a:\n#-----\n#    b\n#-----") == "‹if a:\n    b›"
}

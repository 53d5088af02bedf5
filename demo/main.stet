// A program that uses the package. It switches a passage of C off, restyles it and switches it on.

import commenting { Block, Edit, Quote, Selection, Syntax }

const source = """
  int total(int price) \{
      price += tax(price);  /* rounded up */
      log("*/ total");
      return price;
  }
  """

fn show(title: Str, step: Edit) { Console.print("{title}:\n{step.text}\n") }

fn main() {
  c = Syntax.new(line_markers: ["//"], blocks: [Block { open: "/*", close: "*/" }], quotes: [
    Quote { mark: `"` },
    Quote { mark: "'" },
  ])

  // Each call returns the selection for the next one, as an editor would keep it.
  second_and_third_lines = Selection { anchor: 23, head: 87 }
  off = commenting.toggle(c, source, second_and_third_lines)
  show("Switched off", off)

  block = commenting.restyle(c, off.text, off.selection, :block)
  show("As a block", block)

  boxed = commenting.restyle(c, block.text, block.selection, :boxed)
  show("In a box", boxed)

  show("Switched on again", commenting.toggle(c, boxed.text, boxed.selection))
}

const here = FileId { device: 1, inode: 1 }
const elsewhere = FileId { device: 1, inode: 2 }

fn link_by(name: Str, pid: Int, hold: Hold, folder: FileId = here) -> Link {
  Link { folder, hold, lineage: [Script { name, pid }], wrapper: pid + 1, program: none }
}

fn on_a(level: Size, mode: Mode) -> Hold { Hold { lock: "a", level, mode } }

test "a link needs a descriptor of its own level and mode" {
  link = link_by("outer", 10, on_a(0, :exclusive))
  held: List<Hold> = each([], [on_a(0, :shared)], [on_a(1, :exclusive)])
  expect Chain { folder: here, links: [link], held }.unproven_link() == link
  expect Chain { folder: here, links: [link], held: [link.hold] }.unproven_link() is none
}

test "a reentry names the first acquisition in its own folder" {
  links: List<Link> = [
    link_by("vendor", 10, on_a(0, :shared), elsewhere),
    link_by("outer", 20, on_a(0, :exclusive)),
    link_by("inner", 30, on_a(1, :shared)),
  ]

  chain = Chain { folder: here, links, held: [on_a(0, :exclusive), on_a(1, :shared)] }
  lineage: Lineage = [Script { name: "helper", pid: 40 }, Script { name: "last", pid: 50 }]
  expect chain.unproven_link() is none
  expect chain.lines(lineage, "a", :exclusive) == [
    "vendor (pid 10) first acquired a (shared) in another folder of locks",
    "outer (pid 20) first acquired a (exclusive)",
    "inner (pid 30) reentered a (shared), first acquired by outer (pid 20)",
    "helper (pid 40)",
    "last (pid 50) asks for a (exclusive)",
  ]
}

test "a link is written as other running calls read it" {
  expect json.encode(link_by("outer", 10, on_a(0, :shared)))
    == `{"folder":{"device":1,"inode":1},"hold":{"lock":"a","level":0,"mode":"shared"},`
      + `"callers":[{"name":"outer","pid":10}],"wrapper":11}`
}

// Small maps for tests.
import ./layer { Building, Source }
import ./outline { Outline, Polygon }
import ./slabs { rectangle }

pub fn block(source: Source, left: Int, bottom: Int, right: Int, top: Int) -> Building {
  outline = Outline([Polygon { shell: rectangle(left, bottom, right, top) }]) catch flaw {
    panic("{flaw.message}")
  }

  Building { source, id: "{left}-{right}", outline, members: [], properties: [] }
}

// A house that's 10 deep, on the same street as all the others.
pub fn house(source: Source, left: Int, right: Int) -> Building {
  block(source, left, 0, right, 10)
}

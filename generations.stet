// Says at which generation a new page's slots start, so that no id from before the store was
// emptied is given out again.
//
// One number for all the pages is nearly always enough. But a single busy slot could then use up
// every slot's generations, so that number stops halfway, and a page that's past it has its own.

const max_common = 1 << 31

pub type Generations { common: u32, by_page: List<u32> }
  // However worn some pages are, the rest have about half of their generations left.
  claim @common <= max_common

pub fn Generations.new() -> Generations { Generations { common: 0, by_page: [] } }

pub fn Generations.first(self, page: Int) -> u32 { max(@common, @by_page.get(page) else 0) }

// Has a page start at this generation or a later one.
pub fn Generations.raise(edit self, page: Size, generation: u32) {
  claim @first(page) >= generation
  claim every other: Int { @first(other) >= (old self).first(other) }

  if generation <= @first(page) { return }
  if generation <= max_common {
    @common = generation
  } else {
    @by_page.grow_to(page + 1, 0)
    @by_page[page] = generation
  }
}

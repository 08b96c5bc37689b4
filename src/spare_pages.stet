// Pages that have been printed are filled again, which saves clearing new memory.
import ./page { Page }

pub type SparePages { spare: List<Page> = [] }

pub fn SparePages.new() -> SparePages { SparePages {} }

fn SparePages.lend(edit self) -> Page { @spare.pop() else Page() }

fn SparePages.give_back(edit self, take page: Page) {
  page.clear()
  @spare.push(page)
}

// All of the cores share one pool.
pub locked port Pages = SparePages { lend, give_back }

// Coming back to the page by Back or Forward, which needn't load it again or change its case.
import ./bookmarks

pub var times_returned = 0

// Back and Forward can lead to another address of the same case.
task notice_history {
  loop {
    await Window.wait_for(["popstate"])
    @times_returned += 1
  }
}

// A browser may put the page aside and bring it back, and the bookmarks may have moved meanwhile.
task notice_revival {
  loop {
    await Window.wait_for(["pagehide"])
    await Window.wait_for(["pageshow"])
    bookmarks.unload_all()
    @times_returned += 1
  }
}

// How the notebook is saved, and how its two older formats are brought up to date as they're read.
part of notebook

pub fn encode(notebook: Notebook) -> List<u8> { json.encode(notebook).into_bytes() }

// `contents` is none if nothing has been saved yet.
pub fn decode(contents: [u8]?) -> Notebook {
  saved = contents else return Notebook.new()
  json.decode_saved<Notebook>(saved) catch e {
    fail NotebookError { message: "the notebook is damaged: {e}" }
  }
}

Notebook is Json {
  is_saved = true
  version = 3

  fn upgrade(take old: NotebookV2) -> Notebook {
    var histories = Map<Carriageway, History>()
    for carriageway, page in old.pages {
      if old.trails.get(carriageway) is some(known) {
        histories[carriageway] = History.resume(page, known)
      }
    }

    Notebook { pages: old.pages, histories }
  }
}

// This version's trails followed the notes in the order that they arrived.
data NotebookV2 {
  pages: Map<Carriageway, List<Report>>,
  trails: Map<Carriageway, List<Trail>> = Map(),
}

NotebookV2 is Json {
  version = 2

  fn upgrade(take old: NotebookV1) -> NotebookV2 {
    var pages = Map<Carriageway, List<Report>>()
    for (carriageway, page) in old.pages { pages.get_or_insert(carriageway, []).extend(page) }

    // Pages that are joined have other queues, whose trails begin at the next note.
    NotebookV2 {
      pages,
      trails: if pages.size == old.pages.size { Map.of_pairs(old.trails) } else { Map() },
    }
  }
}

// This version could have a road twice, under names that look the same.
data NotebookV1 is Json {
  pages: List<(Carriageway, List<Report>)>,
  trails: List<(Carriageway, List<Trail>)> = [],
}

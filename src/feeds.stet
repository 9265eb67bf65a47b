// The routes for what a reader is shown.
import error
import json { Json }
import time { Date }
import server/http { Request, Response, SignedIn }
import server/members { Members }
import server/verbs { Verbs }
import ./access
import ./catalog { Catalog, PaperId }
import ./links { Link }
import ./pages { FromId, Limit, Page }
import ./reader { Reader, is_among }
import ./recommend { Recommendation }
import ./state { database }
import ./tray
import ./views { TitleAndMerge, read_json }
import ./week { Week }

pub fn add_routes(edit router: http.Router<Text>) {
  // A feed walks the whole graph, so a large catalog's needs more than the usual CPU limit.
  router.with(http.Options { slow: :finish }, group => group.read("GET /feed", show_feed))
  router.read("GET /tray", show_tray)
  router.write("PUT /tray/:draft/seen", mark_seen)  // The log would show an :id.
}

data LinkView is Json { citing: TitleAndMerge, cited: TitleAndMerge, listed_as: TitleAndMerge? }

spec fn LinkView.shows(self, link: Link) -> Bool {
  @citing.id == link.citing
    and @cited.id == link.cited
    and (@listed_as?.id else @cited.id) == link.listed_as
}

fn link_view(catalog: Catalog, link: Link) -> LinkView {
  LinkView {
    citing: views.title_and_merge(catalog, link.citing),
    cited: views.title_and_merge(catalog, link.cited),
    listed_as: if link.listed_as != link.cited {
      views.title_and_merge(catalog, link.listed_as)
    } else {
      none
    },
  }
}

data TrayEntry is Json {
  id: PaperId,
  title: Text,
  authors: List<Text>,
  posted_at: Moment,
  link: LinkView,
  is_seen: Bool,
  is_own: Bool,
  is_dismissed: Bool,
}

// Whether the entry shows a citation of the reader by its draft, and its flags are right.
spec fn TrayEntry.is_true_of(self, catalog: Catalog, reader: Reader) -> Bool {
  link = Link {
    citing: @id,
    cited: @link.cited.id,
    listed_as: @link.listed_as?.id else @link.cited.id,
  }

  @link.citing.id == @id
    and link.is_listed_in(catalog)
    and reader.has_written(catalog, link.cited)
    and @is_seen == reader.shelf.seen.has(@id)
    and @is_own == reader.has_written(catalog, @id)
    and @is_dismissed == is_among(catalog, reader.shelf.dismissed, @id)
}

fn tray_entries(
  catalog: Catalog,
  members: Members,
  reader: Reader,
  citations: [Link],
) -> List<TrayEntry> {
  own = reader.papers_marked(catalog, :wrote)
  dismissed = reader.papers_marked(catalog, :dismissed)
  citations.map(link => {
    id = link.citing
    paper = catalog.paper(id)
    TrayEntry {
      id,
      title: paper.title,
      authors: views.author_names(members, paper),
      posted_at: catalog.drafts.get(id)?.posted_at else panic("only a draft cites"),
      link: link_view(catalog, link),
      is_seen: reader.shelf.seen.has(id),
      is_own: own.has(id),
      is_dismissed: dismissed.has(id),
    }
  })
}

fn tray_view(
  catalog: Catalog,
  members: Members,
  reader: Reader,
  from: PaperId?,
) -> Page<TrayEntry, PaperId> {
  claim every id: PaperId {
    result.items.count(entry => entry.id == id)
      == if tray.cites_reader(catalog, reader, id) and tray.is_on_page(id, from, result.next) {
        1
      } else {
        0
      }
  }

  claim every entry in result.items { entry.is_true_of(catalog, reader) }

  // Only the last page is short, so following `next` gets to the end.
  claim if result.next is none { result.items.size <= 500 } else { result.items.size == 500 }

  page = tray.page(tray.citations(catalog, reader), from)
  Page { items: tray_entries(catalog, members, reader, page.items), next: page.next }
}

fn show_tray(caller: SignedIn<Text>, request: Request, start: FromId) -> Response {
  claim before tray_view(_, _, reader, from) { reader.member == caller.id and from == start.from }
  claim if succeeds {
    any tray_view(_, _, _, _) returned view {
      any http.json_of<Page<TrayEntry, PaperId>>(_, sent) returned reply {
        sent == view and identical(reply, result)
      }
    }
  }

  members = database.members()
  read_json(
    request,
    state => tray_view(state.catalog, members, access.reader_for(state, caller), start.from),
  )
}

// Reading the tray marks nothing, since the reply may never arrive.
fn mark_seen(caller: SignedIn<Text>, request: Request, draft: PaperId) -> Response {
  database.write(request, caller, (state, tx) => {
    var reader = access.writer_for(state, tx)

    // A mark that came early would hide the draft on the day that it does cite the reader.
    _ = error.found(tray.first_citation(state.catalog, draft, reader.own_papers(state.catalog)))
    _ = reader.shelf.seen.add(draft)
    state.save_shelf(tx, reader.shelf)
    http.empty(204)
  })
}

data RecommendationView is Json {
  id: PaperId,
  title: Text,
  authors: List<Text>,
  posted_at: Moment,
  score: Int,
  from: TitleAndMerge,
  path: List<LinkView>,
}

spec fn RecommendationView.shows(self, chosen: Recommendation) -> Bool {
  @id == chosen.id
    and @posted_at == chosen.posted_at
    and @score == chosen.score
    and @from.id == chosen.path.start
    and @path.size == chosen.path.links.size
    and every at in 0..@path.size { @path[at].shows(chosen.path.links[at]) }
}

fn recommendation_view(
  catalog: Catalog,
  members: Members,
  chosen: Recommendation,
) -> RecommendationView {
  paper = catalog.paper(chosen.id)
  RecommendationView {
    id: chosen.id,
    title: paper.title,
    authors: views.author_names(members, paper),
    posted_at: chosen.posted_at,
    score: chosen.score,
    from: views.title_and_merge(catalog, chosen.path.start),
    path: chosen.path.links.map(link => link_view(catalog, link)),
  }
}

// `week` is any day of the week that's wanted.
data WantedFeed is http.Query { week: Date? = none, limit: Limit = 20 }

data FeedView is Json {
  week: Date,
  recommendations: List<RecommendationView>,
  tray: List<TrayEntry>,
  tray_next: PaperId?,  // where GET /tray goes on, if more are unseen
}

// The tray has what the reader hasn't seen, from any week, so a week away loses nothing.
fn feed_view(
  catalog: Catalog,
  members: Members,
  reader: Reader,
  week: Week,
  limit: Limit,
) -> FeedView {
  claim result.week == week.monday

  // `limit` cuts the ranking short, and never the tray.
  spec ranked = recommend.for_week(catalog, reader, week)
  claim result.recommendations.size == min(ranked.size, limit)
  claim every at, shown in result.recommendations { shown.shows(ranked[at]) }
  claim every id: PaperId {
    result.tray.count(entry => entry.id == id)
      == if tray.cites_reader(catalog, reader, id)
          and not reader.shelf.seen.has(id)
          and tray.is_on_page(id, none, result.tray_next) {
            1
          } else {
            0
          }
  }

  claim every entry in result.tray { entry.is_true_of(catalog, reader) }
  claim if result.tray_next is none { result.tray.size <= 500 } else { result.tray.size == 500 }

  ranking = recommend.for_week(catalog, reader, week)
  unseen = tray.page(tray.unseen(catalog, reader), none)
  FeedView {
    week: week.monday,
    recommendations: ranking.first_items(limit)
      .map(it => recommendation_view(catalog, members, it)),
    tray: tray_entries(catalog, members, reader, unseen.items),
    tray_next: unseen.next,
  }
}

fn show_feed(caller: SignedIn<Text>, request: Request, wanted: WantedFeed) -> Response {
  claim before feed_view(_, _, reader, shown_week, limit) {
    reader.member == caller.id
      and limit == wanted.limit
      and if wanted.week is some(named) { Week.around(named) == shown_week }
  }

  claim if succeeds {
    any feed_view(_, _, _, _, _) returned view {
      any http.json_of<FeedView>(_, sent) returned reply {
        sent == view and identical(reply, result)
      }
    }
  }

  day = wanted.week else time.date(Clock.now())
  week = error.check_field("week", Week.around(day), "is too early")
  members = database.members()
  read_json(request, state => {
    feed_view(state.catalog, members, access.reader_for(state, caller), week, wanted.limit)
  })
}

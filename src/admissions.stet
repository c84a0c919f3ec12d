// The one task that owns the occupancy index, and the call that submits a filing to it.
//
// A real audit has one caller, which submits in date order and ignores the answers. SPEC.md
// describes many callers at once, in any order, so the owner serves those too. Only the tests call
// it that way.
import tasks
import server/mailbox
import ./filings { Bands, Filing }
import ./occupancy { Index }

// It's locked so that concurrent callers may be on any core.
pub locked port Admissions = mailbox.Mailbox<Filing, Bool>

// Returns true if `filing` is admitted, which is final unless an earlier one is submitted later.
pub fn submit(take filing: Filing) -> Bool { mailbox.call(Admissions, filing) }

// Runs `submit_all` beside the owner, and returns its result with the final index. The owner shows
// the index to `watch` after each call, so that tests can see it partway.
pub fn with_owner<R: Owned, E>(
  bands: Bands,
  standing: [Filing],
  submit_all: fn() -> R fails E,
  watch: concurrent fn(Index) = watch_nothing,
) -> (R, Index) {
  claim if succeeds {
    identical(result.1.bands, bands) and result.1.standing == standing
  }

  tasks.all(
    () => {
      result = submit_all()
      Admissions.close()
      result
    },
    () => own_index(bands, standing, watch),
  )
}

pub fn watch_nothing(_index: Index) {}

fn own_index(bands: Bands, standing: [Filing], watch: concurrent fn(Index)) -> Index {
  claim identical(result.bands, bands) and result.standing == standing

  var index = Index.new(bands, standing)
  mailbox.serve(Admissions, filing => {
    is_admitted = index.submit(filing)
    watch(index)
    is_admitted
  })

  index
}

// What the server saves, and the rules that it follows. Rows are held in memory, and each change is
// synced to a log on disk before the reply is sent.
part ledger

import calls { Seen }
import server/members
import server/saved_state
import server/store
import ../share/breaches
import ../share/disciplines { Discipline }
import ../share/fit { Work }
import ../share/relations { Relations }
import ./records {
  Board, BoardDetails, Build, Change, Entry, Mod, Note, SignedWording, Stamp, Wording,
}
import ./refusals
import ./roles { Role }
import ./rules
import ./viewed { Viewed }

// A form shows the message that follows each `where`.
pub type UserName = Text
  where not it.is_blank() and it.char_count() <= 100, "Enter a name of up to 100 characters."

// Everyone who is signed in may see all of these rows.
pub type State {
  // By user id. Show these to others, and not email addresses.
  pub names: store.Table<Text, UserName> = store.Table(),
  pub disciplines: store.Table<Text, Set<Discipline>> = store.Table(),                 // by user id
  pub mods: store.Table<Int, Mod> = store.Table(),                                     // by number
  pub builds: store.Table<Text, Build, store.InMemory, BuildIndexes> = store.Table(),  // by id

  // These are judged as a whole, and a clash belongs to two modifications, so they're one value.
  pub relations: Relations = Relations {},

  // The wordings that have been replaced, by their modification's number and their version.
  pub earlier_wordings: store.Table<(Int, Int), SignedWording> = store.Table(),

  // These are written only by ledger.stet. A board is under its id, and an entry is under its
  // board's id and the revision that it made.
  pub readonly boards: store.Table<Text, Board, store.InMemory, BoardIndexes> = store.Table(),
  pub readonly log: store.Table<(Text, Int), Entry, store.InMemory, LogIndexes> = store.Table(),
}

pub State is store.Tables

pub data BoardIndexes { name: store.Index<Text> }

pub BoardIndexes is store.Indexes<Text, Board> {
  fn add_keys(edit self, _id: Text, board: Board) {
    @name.add_unique(records.name_key(board.details.name))
  }
}

pub data LogIndexes { time: store.Index<Moment> }

pub LogIndexes is store.Indexes<(Text, Int), Entry> {
  fn add_keys(edit self, _key: (Text, Int), entry: Entry) { @time.add(entry.made.at) }
}

pub data BuildIndexes { release: store.Index<(Text, Text)> }

pub BuildIndexes is store.Indexes<Text, Build> {
  fn add_keys(edit self, _id: Text, build: Build) {
    @release.add_unique(build.details.release_key())
  }
}

pub const database = saved_state.Database<State>.new()

// Users sign in with an email address that they've shown is theirs. Their session is in a cookie.
pub const store_options: saved_state.Options = saved_state.Options {
  members: members.Options {
    token_transport: :cookie,
    names: :confirmed_emails,
    // So that an admin who leaves can be removed by another.
    top_role: Role.admin.rank(),
  },
}

pub State is saved_state.Stored {
  keeps_members = true
  keeps_jobs = true
  staff_role = Role.admin.rank()  // An export that takes `Staff` is only for admins.

  // This runs after every change, and nothing is saved if a rule is broken. Each `proved require`
  // shows that no mutation can break its rule.
  fn rules(before: State, after: State, edit tx: saved_state.Tx) {
    State { names, disciplines, mods, builds, relations, earlier_wordings: _, boards: _, log: _ } =
      after
    made = Stamp { user_id: tx.user_id, at: tx.now }
    is_admin = tx.role >= Role.admin.rank()

    only_own_name = names.all_changes(before.names, (member_id, _, _) => member_id == tx.user_id)
    tx.guard_rule("only an admin can set someone else's name", only_own_name or is_admin)

    are_visible = names.all_new_values(before.names, it => it, it => not records.looks_blank(it))
    tx.guard_rule("nobody is given a name that looks blank", are_visible)

    // A name signs the log, so its owner can't change it either.
    kept_names = tx.keeps_rule(
      "only an admin can rename someone",
      is_admin or names.all_old_rows(before.names, _ => false),
    )
    proved require kept_names

    kept_disciplines = tx.keeps_rule(
      "only an admin can say who is an engineer",
      is_admin or disciplines.all_changes(before.disciplines, (_, _, _) => false),
    )
    proved require kept_disciplines

    is_hardware = before.is_engineer(tx.user_id, :hardware)
    kept_mods = tx.keeps_rule(
      "only a hardware engineer can define or edit a modification",
      mods.all_changes(before.mods, (_, _, _) => is_hardware),
    )
    proved require kept_mods

    kept_relations = tx.keeps_rule(
      "only a hardware engineer can change a relation",
      is_hardware or relations == before.relations,
    )
    proved require kept_relations

    kept_wordings = tx.keeps_rule(
      "no wording is lost, changed or forged",
      rules.wordings_are_kept(before, after, made),
    )
    proved require kept_wordings

    kept_boards = tx.keeps_rule(
      "only a hardware engineer can change a board's record",
      is_hardware or rules.boards_are_untouched(before, after),
    )
    proved require kept_boards

    is_firmware = before.is_engineer(tx.user_id, :firmware)
    kept_builds = tx.keeps_rule(
      "only a firmware engineer can register or change a build",
      builds.all_changes(before.builds, (_, _, _) => is_firmware),
    )
    proved require kept_builds

    kept_needs = tx.keeps_rule(
      "no build is given needs that no sound board could meet",
      builds.all_new_values(
        before.builds,
        it => it.details.needs,
        needs => relations.conflict_in(needs) is none,
      ),
    )
    proved require kept_needs

    kept_logged = tx.keeps_rule(
      "every change to a board is in its log",
      rules.changes_are_logged(before, after),
    )
    proved require kept_logged

    kept_log = tx.keeps_rule(
      "the log is never rewritten or forged",
      rules.log_only_grows(before, after, made),
    )
    proved require kept_log

    kept_truthful = tx.keeps_rule(
      "an entry fits the board as it was",
      rules.entries_fit_their_boards(before, after),
    )
    proved require kept_truthful

    kept_worded = tx.keeps_rule(
      "a step is logged under the wording that stands",
      rules.steps_have_present_wordings(before, after),
    )
    proved require kept_worded

    kept_permanent = tx.keeps_rule(
      "what's permanent is only struck off, with a note, and nothing else is",
      rules.permanence_is_respected(before, after),
    )
    proved require kept_permanent

    kept_retired = tx.keeps_rule(
      "a retired board takes no change but its return",
      rules.retired_boards_only_return(before, after),
    )
    proved require kept_retired

    kept_visible = tx.keeps_rule(
      "no name, version or title is given that looks blank",
      rules.new_names_can_be_seen(before, after),
    )
    proved require kept_visible

    kept_rows = tx.keeps_rule("nothing is deleted", rules.nothing_is_deleted(before, after))
    proved require kept_rows
  }

  // These are also tested at a start, on rows that another release saved. The queries would panic
  // on a row that broke one.
  fn invariants(before: State, after: State, edit checks: saved_state.Checks) {
    kept_defined = checks.keeps_rule(
      "only modifications that exist are named",
      rules.mods_are_defined(before, after),
    )
    proved require kept_defined

    kept_latest = checks.keeps_rule(
      "a board's latest revision has an entry",
      rules.latest_revisions_are_logged(before, after),
    )
    proved require kept_latest

    kept_workable = checks.keeps_rule(
      "relations have no circle, and leave every modification possible",
      after.relations == before.relations or after.relations.flaw() is none,
    )
    proved require kept_workable

    are_sound = rules.boards_stay_sound(before, after)
    kept_sound = checks.keeps_rule("every board in service is sound", are_sound)
    proved require kept_sound

    // So every board in service is sound, after a start and after each change.
    proof before.relations.equals_agree(after.relations)
    spec is_same = after.relations == before.relations
    proved require if are_sound and not is_same { after.has_sound_boards(after.relations) }
    proved require if are_sound and is_same and before.has_sound_boards(before.relations) {
      after.has_sound_boards(after.relations)
    }
  }
}

// Every board in service is sound under these relations.
pub spec fn State.has_sound_boards(self, relations: Relations) -> Bool {
  every id: Text {
    if @boards.row(id) is some(board) { board.is_retired or relations.is_sound(board.mods) }
  }
}

pub proof fn new_lab_has_sound_boards() { claim State {}.has_sound_boards(Relations {}) }

pub fn State.is_engineer(self, user_id: Str, discipline: Discipline) -> Bool {
  // The rules and the mutations both call this, so only this claim would notice a mistake in it.
  claim result == (@disciplines.row(user_id) is some(given) and given.has(discipline))

  @disciplines.get(user_id) is some(theirs) and theirs.has(discipline)
}

// For a number that a saved row has.
pub fn State.mod(self, number: Int) -> Mod {
  claim identical(@mods.row(number), some(result))

  @mods.get(number) else panic("saved rows only name modifications that exist")
}

pub fn State.is_permanent(self, number: Int) -> Bool {
  // The rules, the mutations and the plans all call this, so only this claim would notice a slip.
  claim result == (@mods.row(number)?.details.is_permanent == true)

  @mods.get(number)?.details.is_permanent == true
}

// One of a modification's wordings, whether that's its present one or an earlier one.
pub fn State.wording(self, number: Int, version: Int) -> SignedWording? {
  mod = try @mods.get(number)
  if version < mod.version { return @earlier_wordings.get((number, version)) }
  if version == mod.version { mod.present_wording() } else { none }
}

// For a version that the modification is known to have had.
pub fn State.kept_wording(self, number: Int, version: Int) -> SignedWording {
  @wording(number, version) else panic("every wording is kept")
}

// Whether what a step was logged under has been replaced. A permanent modification can't be made
// undoable without undo instructions, and that mustn't mark its steps. So first ones don't count.
pub fn State.is_reworded_since(self, number: Int, version: Int) -> Bool {
  mod = @mod(number)
  if version != mod.version - 1 { return version != mod.version }
  @kept_wording(number, version).wording != Wording { ..mod.details.wording(), to_undo: none }
}

pub spec fn State.defines(self, numbers: Set<Int>) -> Bool {
  every number in numbers { @mods.row(number) is not none }
}

pub fn State.check_defined(self, numbers: Set<Int>) {
  if not numbers.all(number => @mods.has(number)) {
    fail calls.invalid("One of those modifications hasn't been defined.")
  }
}

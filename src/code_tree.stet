// An index that finds the codes within a few slips of what was typed, without visiting the rest.
import ./code { Code }
import ./slip { Slip, total_cost }

// Codes that begin alike share a branch. `code` is the one that ends here.
pub type CodeTree { code: Code? = none, branches: List<Branch> = [] }

data Branch { byte: u8, tree: CodeTree }

// For each code that may have been meant, the likeliest slips that turn it into what was typed.
pub type NearCodes = Map<Code, List<Slip>>

pub fn CodeTree.new() -> CodeTree { CodeTree {} }

pub fn CodeTree.add(edit self, code: Str) { @add_below(code, code.bytes) }

fn CodeTree.add_below(edit self, code: Str, rest: [u8]) {
  byte = rest.first() else {
    @code = code
    return
  }

  at = @branches.find_where(branch => branch.byte == byte) else @branches.size
  if at == @branches.size { @branches.push(Branch { byte, tree: CodeTree() }) }
  @branches[at].tree.add_below(code, rest[1..])
}

// Finds the codes with up to `max_slips` swapped pairs or mistyped characters. A missing or extra
// character is only considered when it's the only slip. Each code is compared as if it had that
// many `zeros` in front.
pub fn CodeTree.near(self, typed: Str, max_slips: Size, zeros: Size = 0) -> NearCodes {
  var found: NearCodes = Map()
  @search_padded(zeros, typed.bytes, [], max_slips, edit found)
  found
}

// This is `search`, for a tree that hangs below a chain of zeros.
fn CodeTree.search_padded(
  self,
  zeros: Size,
  rest: [u8],
  slips: [Slip],
  spare: Size,
  edit found: NearCodes,
) {
  if zeros == 0 { return @search(rest, slips, spare, edit found) }

  typed = rest.first() else return
  if typed == '0' {
    @search_padded(zeros - 1, rest[1..], slips, spare, edit found)
  } else if spare > 0 {
    @search_padded(zeros - 1, rest[1..], slips + [:mistyped(typed, '0')], spare - 1, edit found)
    if zeros == 1 and rest.get(1) == '0' and @below(typed) is some(tree) {
      tree.search(rest[2..], slips + [:swapped(typed, '0')], spare - 1, edit found)
    }
  }

  if spare > 0 and slips.is_empty() {
    @search_padded(zeros - 1, rest, [:missing('0')], 0, edit found)
    @search_padded(zeros, rest[1..], [:extra(typed)], 0, edit found)
  }
}

// `slips` were needed to get this far, and `spare` more may be used on `rest`.
fn CodeTree.search(self, rest: [u8], slips: [Slip], spare: Size, edit found: NearCodes) {
  if rest.is_empty() and @code is some(code) {
    edit likeliest = found.get_or_insert(code, copy slips)
    if total_cost(slips) < total_cost(likeliest) { likeliest = copy slips }
  }

  if rest is [typed, ..] and @below(typed) is some(tree) {
    tree.search(rest[1..], slips, spare, edit found)
  }

  if spare == 0 { return }
  for branch in @branches {
    meant = branch.byte
    if rest is [typed, ..] and typed != meant {
      branch.tree.search_after(:mistyped(typed, meant), rest[1..], slips, spare - 1, edit found)
      if rest.get(1) == meant and branch.tree.below(typed) is some(tree) {
        tree.search_after(:swapped(typed, meant), rest[2..], slips, spare - 1, edit found)
      }
    }

    if slips.is_empty() {
      branch.tree.search_after(:missing(meant), rest, slips, 0, edit found)
    }
  }

  if slips.is_empty() and rest is [typed, ..] { @search(rest[1..], [:extra(typed)], 0, edit found) }
}

// Goes on after one more slip. Most last slips lead nowhere, so those aren't put in a list.
fn CodeTree.search_after(
  self,
  slip: Slip,
  rest: [u8],
  slips: [Slip],
  spare: Size,
  edit found: NearCodes,
) {
  if spare > 0 or @has(rest) { @search(rest, slips + [slip], spare, edit found) }
}

fn CodeTree.has(self, rest: [u8]) -> Bool {
  byte = rest.first() else return @code is not none
  @below(byte)?.has(rest[1..]) else false
}

fn CodeTree.below(self, byte: u8) -> read CodeTree? {
  @branches.first_where(branch => branch.byte == byte)?.tree
}

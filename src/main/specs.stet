// Terms for the claims on what a run has read and checked so far. None of it is built.
part of main

spec fn was_read(path: Path, file: [u8]) -> Bool {
  any io.read(from, _) returned contents { from == path and contents == file }
}

spec fn is_level_in(path: Path, original: LevelFile) -> Bool {
  any io.read(from, _) returned file { from == path and level_file.decode(file) returned original }
}

spec fn is_route_in(path: Path, objects: [Object], taken: Route) -> Bool {
  any io.read_text(from, _) returned text {
    from == path and route.parse(text, objects) returned taken
  }
}

spec fn is_none_of(inputs: PackInputs, out: Path) -> Bool {
  io.is_same_file(inputs.level, out) returned false
    and io.is_same_file(inputs.route, out) returned false
    and io.is_same_file(inputs.splits, out) returned false
}

spec fn is_no_link(path: Path) -> Bool {
  any file_details.metadata(looked_at, follow) returned found {
    looked_at == path and not follow and found?.kind != :link
  }
}

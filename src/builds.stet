// The two builds that a run compares.
pub type Build = baseline | candidate

// Holds one value for each build.
pub data Both<T> { baseline: T, candidate: T }

pub fn Both.of<T>(self, build: Build) -> edit T {
  match build {
    :baseline => @baseline
    :candidate => @candidate
  }
}

pub fn Both.map<T, U>(self, f: fn(T) -> U) -> Both<U> {
  Both { baseline: f(@baseline), candidate: f(@candidate) }
}

stet 55

// The caller names the bundle's folder. Nothing is ever written.
limits
  may read anything
  only notice_merger may use system.any_path
  only src/bundle may use files

import ../shelf

// It stays for as long as the page is open without its album.
pub view AlbumNotice() {
  if shelf.state == :loaded { return }
  <p class="unloaded" role="alert">"Your album hasn’t loaded. New throws aren’t saved yet."</p>
}

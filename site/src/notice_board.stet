// Where notices show: the page's own toasts, and Stet's, such as that a choice couldn't be saved.
import notices { Notices }
import widgets/toasts

// Left to itself, Stet would put its notices at the foot of the window, over the pour button.
pub view NoticeBoard() {
  <div class="board"><Notices/><Notices status/></div>
  <toasts.ToastList class="under-board"/>
}

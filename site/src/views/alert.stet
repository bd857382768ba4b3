// Says why a press was refused, if it was.
pub view Alert(problem: Text?, ...p) {
  message = problem else return

  <p class="danger" role="alert" ...>{message}</p>
}

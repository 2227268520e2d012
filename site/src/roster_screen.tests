test marks_for {
  false, false, false => ""
  false, true, false  => "Leader disabled"
  false, false, true  => "Same mailbox"
  false, true, true   => "Leader disabled, same mailbox"
  true, false, false  => "Late"
  true, true, false   => "Late, leader disabled"
  true, false, true   => "Late, same mailbox"
  true, true, true    => "Late, leader disabled, same mailbox"
}

import ./registers { Event, Registers }

// The registers after these events, starting from reset.
pub fn after(events: [Event]) -> Registers {
  var registers = Registers {}
  for event in events { registers.apply(event) }
  registers
}

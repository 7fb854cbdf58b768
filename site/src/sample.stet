// Copy as it might reach an editor. It has one of nearly everything, and one forgotten mark.
pub const sample = """
  The Harbor Light, Nov-Dec

  "'Tis the best boat we've built since the '90s," said Dr. Okafor - and she has launched them all. The rowers' new skiff is 17'6" long, weighs 84 kg and first touched water at -3 °C.

  "My grandfather ran the yard 1952-1978," she went on. "He told me, 'Measure twice. Then ask the tide.

  "'And never -- never -- trust a dry plank.' I still don't..."

  Our twin town wrote to ask, "Quand partez-vous? On dit 'bon vent' chez nous!"

  The treasurer was less sure. "Who's paying for the rock 'n' roll band?

  Open house is Mon-Fri, 9am-5pm. See p. 4, or call 555-0142.
  """

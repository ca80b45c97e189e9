// The three sizes of room that the generator makes.
import ./generator { Recipe }

pub table Level | label: Str {
  cozy          | "Cozy"
  roomy         | "Roomy"
  grand         | "Grand"
}

pub fn Level.recipe(self) -> Recipe {
  match self {
    :cozy => Recipe {
      width: 6,
      height: 6,
      inventory: [:round_table, :sofa, :loveseat, :side_table],
      log_count: 3,
      longest_log: 5,
      most_hidden: 4,
      hardest: :leftovers,
    }
    :roomy => Recipe {
      width: 8,
      height: 8,
      inventory: [:round_table, :long_sofa, :sofa, :loveseat, :loveseat, :side_table, :side_table],
      log_count: 4,
      longest_log: 7,
      most_hidden: 8,
      hardest: :leftovers,
    }
    :grand => Recipe {
      width: 10,
      height: 9,
      inventory: [
        :dining_table, :round_table, :long_sofa, :sofa, :sofa, :loveseat, :loveseat, :side_table,
        :side_table,
      ],
      log_count: 5,
      longest_log: 8,
      most_hidden: 13,
      hardest: :two_guesses,
    }
  }
}

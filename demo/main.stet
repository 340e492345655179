// Keeps the four editions of a bookshelf's manual in one list.
import variants { Options, VariantList }

fn main() {
  options = Options.new(["tall", "metric"])
  var manual = VariantList<Text>.new(options)
  manual.append("Unpack the parts", options.always())
  manual.append("Fit the extra shelf", options.condition("tall"))
  manual.append("Leave a 1 in gap", options.always())
  manual.append("Mail the warranty card", options.always())

  // Each edit names the edition that it's made through, a position there, and its scope.
  metric = options.configuration(["metric"])
  manual.replace(metric, 1, "Leave a 25 mm gap", :here_and(options.on("metric")))
  manual.remove(metric, 2, :here_and(options.on("metric")))

  tall = options.configuration(["tall"])
  manual.insert(tall, 3, "Anchor it to the wall", :here_and(options.on("tall")))

  for configuration in options.configurations() {
    Console.print("{configuration}: {manual.edition(configuration).join("; ")}")
  }

  Console.print("\nStored:")
  for entry in manual.entries() {
    Console.print("  {entry.item} {entry.value} ({entry.condition})")
  }

  Console.print("\nFrom {tall} to {metric}:")
  for position, step in manual.edition(tall) {
    place = match manual.translate(tall, position, metric) {
      :at(there) => "is at {there}"
      :missing(there) => "is missing, and would be at {there}"
    }

    Console.print("  {position} {step} {place}")
  }

  (shortest, longest) = (manual.shortest(), manual.longest())
  Console.print("\nShortest: {shortest.configuration}, with {shortest.size} steps")
  Console.print("Longest: {longest.configuration}, with {longest.size} steps")
}

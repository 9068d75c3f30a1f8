// Which sites stand out on the map: the planned ones if there's a plan, or else the best one.
import ./study { Study }

// `meaning` is for the legend. The most important site comes first.
pub data Highlight { meaning: Text, sites: List<HighlightedSite> }

// `detail` is added to what the site shows on hover.
pub data HighlightedSite { index: Size, detail: Text }

// Returns none if the study has no sites.
pub fn Highlight.of(study: Study) -> Highlight? {
  if study.sites.is_empty() { return none }
  plan = study.plan else return Highlight {
    meaning: "Best new site",
    sites: [HighlightedSite { index: 0, detail: "" }],
  }

  sites = List.filled_by(plan.steps.size, step => {
    HighlightedSite { index: plan.steps[step].site, detail: ", step {step + 1}" }
  })

  Highlight { meaning: "Planned site", sites }
}

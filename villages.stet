// Each village's own figure, from the full sample's weights alone.

part of raking

pub type VillageEstimate = village_figures.VillageEstimate
pub type VillageFigure = village_figures.VillageFigure

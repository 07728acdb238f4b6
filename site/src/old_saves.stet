// The prices as the first builds saved them, with every rate in whole cents and the spoilage in
// whole percent. These types describe what's already saved, so they mustn't follow job.stet's.
import json { Json }
import ./job {
  FinePrice, FineUsd, Grams, Hundredths, Offer, Post, Price, Printer, Quantity, StepGrams,
}

pub type PercentV1 = Int where 0 <= it <= 100

pub data PrinterV1 {
  of_32: Offer = Offer { setup_sheets: 400, folding: 30 },
  of_16: Offer = Offer { setup_sheets: 300, folding: 20 },
  of_8: Offer = Offer { setup_sheets: 200, folding: 14 },
  of_4: Offer = Offer { setup_sheets: 150, folding: 10 },
  plate: Price = 55,
  paper_per_kg: Price = 1.40,
  spoilage: PercentV1 = 3,
  press: Price = 40,
  stapling: Price = 45,
  gluing: Price = 140,
  max_stapled_pages: Quantity = 64,
}

pub PrinterV1 is Json

pub data PostV1 {
  first_grams: Grams = 60,
  first_price: Price = 0.52,
  step_grams: StepGrams = 20,
  step_price: Price = 0.11,
  wrapper_grams: Grams = 8,
}

pub PostV1 is Json

pub fn PrinterV1.upgraded(self) -> Printer {
  Printer {
    of_32: @of_32,
    of_16: @of_16,
    of_8: @of_8,
    of_4: @of_4,
    plate: @plate,
    paper_per_kg: as_fine(@paper_per_kg),
    spoilage: Hundredths(@spoilage),
    press: @press,
    stapling: @stapling,
    gluing: @gluing,
    max_stapled_pages: @max_stapled_pages,
  }
}

pub fn PostV1.upgraded(self) -> Post {
  Post {
    first_grams: @first_grams,
    first_price: as_fine(@first_price),
    step_grams: @step_grams,
    step_price: as_fine(@step_price),
    wrapper_grams: @wrapper_grams,
  }
}

fn as_fine(price: Price) -> FinePrice { FineUsd.units(price.units * 10) }

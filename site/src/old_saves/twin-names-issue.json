{"title":"Twists & Clues","lineup":{"pieces":[{"id":1,"kind":"jumbo_crossword"},{"id":2,"kind":"garden_maze"},{"id":3,"kind":"mini_crossword"},{"id":4,"kind":"quarter_ad"},{"id":5,"kind":"giant_maze"},{"id":6,"kind":"classic_crossword"},{"id":7,"kind":"pocket_maze"},{"id":8,"kind":"pocket_maze"},{"id":9,"kind":"full_ad"},{"id":10,"kind":"garden_maze"},{"id":11,"kind":"classic_crossword"},{"id":12,"kind":"mini_crossword"},{"id":13,"kind":"pocket_maze"},{"id":14,"kind":"half_ad"},{"id":15,"kind":"jumbo_crossword"},{"id":16,"kind":"garden_maze"},{"id":17,"kind":"quarter_ad"},{"id":18,"kind":"mini_crossword"},{"id":19,"kind":"classic_crossword"},{"id":20,"kind":"garden_maze"},{"id":21,"kind":"giant_maze"},{"id":22,"kind":"half_ad"},{"id":23,"kind":"classic_crossword"},{"id":24,"kind":"pocket_maze"},{"id":25,"kind":"mini_crossword"},{"id":26,"kind":"quarter_ad"},{"id":27,"kind":"pocket_maze"},{"id":28,"kind":"garden_maze"},{"id":29,"kind":{"own":{"name":"Giant  maze","purpose":{"puzzle":"nine"},"size":"half"}}},{"id":30,"kind":{"own":{"name":"Giant  maze","purpose":{"puzzle":"nine"},"size":"half"}}},{"id":31,"kind":{"own":{"name":"Giant  maze","purpose":{"puzzle":"nine"},"size":"half"}}},{"id":32,"kind":{"own":{"name":"Giant  maze","purpose":{"puzzle":"nine"},"size":"half"}}},{"id":33,"kind":{"own":{"name":"Giant  maze","purpose":{"puzzle":"nine"},"size":"half"}}},{"id":34,"kind":{"own":{"name":"Giant  maze","purpose":{"puzzle":"nine"},"size":"half"}}},{"id":35,"kind":{"own":{"name":"Giant  maze","purpose":{"puzzle":"nine"},"size":"half"}}},{"id":36,"kind":{"own":{"name":"Giant  maze","purpose":{"puzzle":"nine"},"size":"half"}}},{"id":37,"kind":{"own":{"name":"Giant  maze","purpose":{"puzzle":"nine"},"size":"half"}}},{"id":38,"kind":{"own":{"name":"Giant  maze","purpose":{"puzzle":"nine"},"size":"half"}}},{"id":39,"kind":{"own":{"name":"Giant  maze","purpose":{"puzzle":"nine"},"size":"half"}}},{"id":40,"kind":{"own":{"name":"Giant  maze","purpose":{"puzzle":"nine"},"size":"half"}}}],"next_id":41,"catalog":{"designs":[{"name":"Giant  maze","purpose":{"puzzle":"nine"},"size":"half"},{"name":"​","purpose":"editorial","size":"whole"}],"unticked":[],"fees":[]}},"job":{"order":{"posted_copies":3000,"shop_copies":2000,"trim":"regular","grammage":70,"inks":"spot"},"printer":{"stet_version":2,"of_32":{"is_offered":true,"setup_sheets":400,"folding":30.00},"of_16":{"is_offered":true,"setup_sheets":300,"folding":20.00},"of_8":{"is_offered":true,"setup_sheets":200,"folding":14.00},"of_4":{"is_offered":true,"setup_sheets":150,"folding":10.00},"plate":55.00,"paper_per_kg":1.400,"spoilage":3.00,"press":40.00,"stapling":45.00,"gluing":140.00,"max_stapled_pages":64},"post":{"stet_version":2,"first_grams":60,"first_price":0.520,"step_grams":20,"step_price":0.110,"wrapper_grams":8}},"ad_page_price":450.00}
